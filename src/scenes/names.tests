// Accession numbers, and the names of materials and cases. src/names.tests tries a number's key
// by itself.
import sql
import tasks
import unicode
import server/scenarios { TestClient }
import server/test_db
import ../main { with_rows_from, with_server }
import ../samples
import ./helpers {
  add_material, admin, assessment, case, hire, open_museum, refusal, register, skip,
}

with main

fn listed_numbers(client: TestClient) -> List<Text> {
  page = client.get("/objects")
  List.filled_by(page.int_at("items.size"), at => page.text_at("items.{at}.accession_number"))
}

// ## Plain names
// Returns the statuses of adding an object, a material and a case with that name.
fn add_each(conservator: TestClient, name: Str) -> (Int, Int, Int) {
  (
    register(conservator, name).status(),
    add_material(conservator, name).status(),
    conservator.post("/cases", case(name)).status(),
  )
}

test "a name that's pasted with a no-break space doesn't make a second object, material or case" {
  with_server(() => {
    con = hire("con", :conservator)
    expect add_each(con, "old oak") == (201, 204, 201)
    expect add_each(con, "old\u{a0}oak") == (400, 400, 400)
  })
}

test "nothing that's blank or unseen tells two names apart, wherever it's put" {
  spaces = " \t\n\u{85}\u{a0}\u{2009}\u{2028}\u{202f}\u{3000}"
  controls = "\u{1}\u{7f}\u{9f}\u{200e}\u{202c}\u{fff9}"
  without_width = "\u{ad}\u{34f}\u{200b}\u{200d}\u{2060}\u{3164}\u{fe0f}\u{feff}\u{e0020}"
  drawn_as_nothing = "\u{115f}\u{1160}\u{2800}\u{ffa0}\u{fffc}\u{13441}\u{13442}\u{16fe4}\u{1d159}"
  (head, tail) = each(("", "old oak"), ("ol", "d oak"), ("old ", "oak"), ("old oak", ""))
  with_server(() => {
    con = hire("con", :conservator)
    for char in (spaces + controls + without_width + drawn_as_nothing).chars {
      name = "{head}{char}{tail}"
      expect add_each(con, name)
        == if name == "ol d oak" { (201, 204, 201) } else { (400, 400, 400) }
    }
  })
}

test "a braille blank, a picture's place or a null notehead is refused in any name" {
  blank = each("\u{2800}", "\u{fffc}", "\u{1d159}")
  with_server(() => {
    staff = open_museum()
    (con, east) = (staff.conservator, "/cases/{staff.add_case(case("East"))}")
    expect register(con, "T.1").status() == 201
    for (number, material, case_name) in [
      ("{blank}T.1", "{blank}wool", "{blank}West"),
      ("T.{blank}1", "wo{blank}ol", "We{blank}st"),
      ("T.1{blank}", "wool{blank}", "West{blank}"),
    ] {
      expect register(con, number).status() == 400 and add_material(con, material).status() == 400
      expect con.post("/cases", case(case_name)).status() == 400
      expect con.put(east, case(case_name)).status() == 400
    }

    expect listed_numbers(con) == ["T.1"] and con.get("/materials").int_at("items.size") == 4
    expect con.get("/cases").int_at("items.size") == 1 and con.get(east).text_at("name") == "East"
  })
}

test "a name may be in any script, and an accented letter has one spelling" {
  with_server(() => {
    con = hire("con", :conservator)
    for name in ["ébène", "дуб", "漆", "ऊन", "⠺⠕⠕⠇", "𓂀", "so₂ (1921.4/a–c)"] {
      expect add_each(con, name) == (201, 204, 201)
    }

    expect add_each(con, "e\u{301}be\u{300}ne") == (400, 400, 400)
  })
}

// ## Accession numbers
test "an object can't be registered twice" {
  with_server(() => {
    ann = hire("ann", :curator)
    expect register(ann, "T.1921-4").text_at("title") == "Object T.1921-4"
    expect register(ann, "t.1921-4").text_at("code") == "number_taken"
    expect register(ann, "T.1921-4 ").status() == 400
  })
}

test "an accession number is the same in capitals, in any alphabet" {
  with_server(() => {
    ann = hire("ann", :curator)
    for (small, capital) in [
      ("äm 1", "ÄM 1"),
      ("ж-1", "Ж-1"),
      ("ας 1", "ΑΣ 1"),
      ("gefäß 1", "GEFÄSS 1"),
    ] {
      expect register(ann, capital).text_at("accession_number") == capital
      expect register(ann, small).status() == 409
    }
  })
}

test "i, ı, I and İ are one letter in an accession number, but not in a material" {
  with_server(() => {
    con = hire("con", :conservator)
    expect register(con, "Kazı.12").status() == 201
    for twin in ["KAZI.12", "kazi.12", "KAZİ.12"] {
      expect refusal(register(con, twin)) == "409 number_taken"
    }

    expect register(con, "Kazı.13").status() == 201
    expect listed_numbers(con) == ["Kazı.12", "Kazı.13"]

    for name in ["kırmızı", "kirmizi"] { expect add_material(con, name).status() == 204 }
    expect con.get("/materials").json_at("items") == `[{"name":"kirmizi"},{"name":"kırmızı"}]`
  })
}

test "when one number is registered in four spellings at once, one of them gets it" {
  with_server(() => {
    (ann, spellings) = (hire("ann", :curator), ["Kazı.12", "KAZI.12", "kazi.12", "KAZİ.12"])
    statuses = tasks.map_index(4, at => register(ann, spellings[at]).status())
    expect statuses.sorted() == [201, 409, 409, 409]
  })
}

// ## Materials
test "only a conservator adds a material, and each has one spelling" {
  with_server(() => {
    (ann, con) = (hire("ann", :curator), hire("con", :conservator))
    expect add_material(ann, "wool").status() == 403
      and add_material(admin(), "wool").status() == 403
    for name in ["wool", "oak", "wool"] { expect add_material(con, name).status() == 204 }
    for name in ["Wool", "wool ", " ", ""] { expect add_material(con, name).status() == 400 }
    expect add_material(con, "x".repeat(61)).text_at("error")
      == "name: must have 1 to 60 characters"
    expect ann.get("/materials").json_at("items") == `[{"name":"oak"},{"name":"wool"}]`
  })
}

test "a material that's refused in lower case is told how to be spelled" {
  with_server(() => {
    con = hire("con", :conservator)
    for (typed, hint, listed) in [
      ("weißgold", "ss for ß", "weissgold"),
      ("χαλκός", "σ for ς", "χαλκόσ"),
      ("\u{fb02}ax", "no ligatures", "flax"),
    ] {
      refused = add_material(con, typed)
      expect refused.status() == 400 and refused.text_at("error").contains(hint)
      expect add_material(con, listed).status() == 204
    }
  })
}

test "a material in capitals is only told so once the rest of the request is right" {
  with_server(() => {
    con = hire("con", :conservator)
    expect refusal(con.post("/materials", `{"name":"Wool","kind":"fiber"}`)) == "400 unknown_name"
    expect add_material(con, "X".repeat(61)).text_at("error")
      == "name: must have 1 to 60 characters"
    expect add_material(con, "Wool").text_at("field") == "name"
  })
}

// ## Ligatures
test "ĳ and its like are refused in a material, and are two letters in an accession number" {
  with_server(() => {
    con = hire("con", :conservator)
    for name in ["\u{133}zer", "\u{1c9}uska"] {
      refused = add_material(con, name)
      expect refused.status() == 400 and refused.text_at("error").contains("no ligatures")
    }

    for name in ["ijzer", "œil", "æs", "m²"] { expect add_material(con, name).status() == 204 }
    for number in ["Rijk.1", "T.12", "T.1²", "Œ.1", "OE.1", "Æ.1", "AE.1"] {
      expect register(con, number).status() == 201
    }

    for twin in ["R\u{133}k.1", "R\u{132}K.1"] {
      expect refusal(register(con, twin)) == "409 number_taken"
    }
  })
}

// Returns each character that Unicode says is several Latin letters in one, with those letters.
fn latin_ligatures() -> List<(Text, Text)> {
  samples.all_chars()
    .filter(char => unicode.is_letter(char) and unicode.script(char) == :latin)
    .map(char => ("{char}", unicode.nfkc("{char}")))
    .filter(
      ((_, letters)) => letters.char_count() > 1
        and letters.chars.all(char => unicode.is_letter(char))
    )
}

test "no Latin ligature makes a material or an accession number new" {
  ligatures = latin_ligatures()
  expect ligatures.size >= 20
  with_server(() => {
    con = hire("con", :conservator)
    for at, (ligature, letters) in ligatures {
      expect add_material(con, unicode.lower(letters)).status() == 204
      expect add_material(con, ligature).status() == 400
      expect register(con, "{letters}.{at}").status() == 201
      expect register(con, "{ligature}.{at}").status() == 409
    }
  })
}

test "a Roman numeral or the Catalan ŀ isn't spelled out, so it makes a name new" {
  with_server(() => {
    con = hire("con", :conservator)
    for number in ["IV.1", "\u{2163}.1"] { expect register(con, number).status() == 201 }
    expect refusal(register(con, "\u{2173}.1")) == "409 number_taken"
    for name in ["col\u{b7}la", "co\u{140}la"] { expect add_material(con, name).status() == 204 }
  })
}

// ## Names that an earlier build stored
test "an object that was stored without a key keeps its number to itself" {
  inserts: List<Sql> = ["insert into object values (90, 'A.1', 'Vase')"]
  with_rows_from(:before_number_keys, inserts, () => {
    expect register(hire("ann", :curator), "a.1").text_at("code") == "number_taken"
  })
}

test "an earlier build's numbers stay as they are, even twins, and can't be registered again" {
  inserts: List<Sql> = [
    "insert into object values (90, 'Kazı.12', '', 'kazı.12'), (91, 'KAZI.12', '', 'kazi.12')",
    "insert into object values (92, 'Kazı.20', '', 'kazı.20')",
    "insert into object values (93, 'İzmir.3', '', 'i\u{307}zmir.3'), (94, 'ızmır.3', '', 'ızmır.3')",
    "insert into object values (95, 'Çağrı.1', '', null), (96, 'ÇAĞRI.1', '', null)",
    "insert into object values (97, 'Gefäß 1', '', null)",
  ]

  with_rows_from(:before_stricter_names, inserts, () => {
    ann = hire("ann", :curator)
    for _ in 0..2 {
      for twin in ["KAZI.20", "KAZİ.12", "IZMIR.3", "çağri.1", "GEFÄSS 1"] {
        expect refusal(register(ann, twin)) == "409 number_taken"
      }

      expect listed_numbers(ann).join(", ")
        == "Kazı.12, KAZI.12, Kazı.20, İzmir.3, ızmır.3, Çağrı.1, ÇAĞRI.1, Gefäß 1"
      skip(1m)
    }
  })
}

test "every stored number gets its key, however many there are" {
  inserts: List<Sql> = [
    "insert into object select n, 'Kazı.' || n, '', 'kazı.' || n from generate_series(1, 2001) n",
  ]

  with_rows_from(:before_stricter_names, inserts, () => {
    expect test_db.rows("select id from object where number_key <> 'kazi.' || id").is_empty()
  })
}

test "records whose stored names aren't plain can still be read and used" {
  inserts: List<Sql> = [
    "insert into object values (1, 'A  1', 'Vase')",
    "insert into material values ('old  oak')",
    "insert into display_case values (1, 'East ', 30, 70, 4, 30, 300, array['old  oak'], true)",
  ]

  with_rows_from(:current, inserts, () => {
    staff = open_museum()
    expect staff.curator.get("/materials").contains("old  oak")
    expect staff.conservator.put("/objects/1/assessment", assessment(keep_away_from: ["old  oak"]))
        .status()
      == 204
    expect staff.check([1]).text_at("unsuitable_cases.0.objections.0.reason") == "harmed_by_case"
    expect staff.conservator.put("/cases/1", case("East")).status() == 204
    expect staff.check([1]).text_at("suitable_cases.0.case_name") == "East"
  })
}

test "an earlier build's names with a blank stay as they are, and can be used" {
  inserts: List<Sql> = [
    "insert into object values (90, 'T.1\u{2800}', '', 't.1\u{2800}')",
    "insert into material values ('wool\u{2800}')",
    "insert into display_case values (1, 'East\u{2800}', 30, 70, 4, 30, 300, array[]::text[], true)",
  ]

  with_rows_from(:before_stricter_names, inserts, () => {
    staff = open_museum()
    con = staff.conservator
    expect listed_numbers(con) == ["T.1\u{2800}"]
    expect con.put("/objects/90/assessment", assessment(made_of: ["wool\u{2800}"])).status() == 204
    expect con.get("/cases").text_at("items.0.name") == "East\u{2800}"
    expect staff.check([90]).text_at("suitable_cases.0.case_name") == "East\u{2800}"
    expect con.put("/cases/1", case("East")).status() == 204
  })
}

test "an earlier build's names with a ligature stay as they are, and can be used" {
  inserts: List<Sql> = [
    "insert into object values (90, 'R\u{133}k.1', '', 'r\u{133}k.1')",
    "insert into material values ('\u{133}zer')",
  ]

  with_rows_from(:before_stricter_names, inserts, () => {
    con = hire("con", :conservator)
    for twin in ["R\u{132}K.1", "Rijk.1"] {
      expect refusal(register(con, twin)) == "409 number_taken"
    }

    expect listed_numbers(con) == ["R\u{133}k.1"]
    expect con.get("/materials").text_at("items.0.name") == "\u{133}zer"
    assessed_as = assessment(made_of: ["\u{133}zer"], keep_away_from: ["\u{133}zer"])
    expect con.put("/objects/90/assessment", assessed_as).status() == 204
  })
}
