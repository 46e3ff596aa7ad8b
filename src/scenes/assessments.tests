// What conservators record of an object.
import ../main { with_server }
import ./helpers { admin, assessment, open_museum, range }

with main

test "only a conservator records, replaces or withdraws an assessment" {
  with_server(() => {
    staff = open_museum()
    path = "/objects/{staff.add_object()}/assessment"
    for other in [staff.curator, admin()] {
      expect other.put(path, assessment()).status() == 403 and other.delete(path).status() == 403
    }

    expect staff.conservator.put(path, assessment((45, 50), made_of: ["wool"])).status() == 204
    shown = staff.curator.get(path)
    expect shown.json_at("humidity") == range((45, 50)) and shown.json_at("made_of") == `["wool"]`
    expect shown.int_at("assessed_by") == 3

    expect staff.conservator.delete(path).status() == 204
    expect staff.curator.get(path).status() == 404
    expect staff.conservator.put("/objects/99/assessment", assessment()).status() == 404
  })
}

test "an assessment that's incomplete, impossible or misspelled is refused" {
  with_server(() => {
    staff = open_museum()
    path = "/objects/{staff.add_unassessed()}/assessment"
    for bad in [
      assessment((60, 40)),
      assessment((40, 101)),
      assessment(lux_hours: -1),
      assessment(made_of: ["wol"]),
      assessment(keep_away_from: ["oak", "Wool"]),
      assessment().replace(`,"keep_away_from":[]`, ""),
      assessment().replace(`"keep_away_from":[]`, `"keep_away_from":null`),
    ] {
      expect staff.conservator.put(path, bad).status() == 400
    }

    expect staff.curator.get(path).status() == 404
  })
}

test "conservators can list the objects that still need an assessment" {
  with_server(() => {
    staff = open_museum()
    (assessed, waiting) = (staff.add_object(), staff.add_unassessed())
    for (is_assessed, id) in [(true, assessed), (false, waiting)] {
      listed = staff.conservator.get("/objects?is_assessed={is_assessed}")
      expect listed.int_at("items.size") == 1 and listed.int_at("items.0.id") == id
    }

    expect staff.curator.get("/objects/{waiting}").text_at("accession_number") == "A.1"
  })
}
