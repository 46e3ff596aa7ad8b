// Brings the stored keys of accession numbers up to date with `names.number_key`, at each start.
import sql { Row }
import server/db { Tx }
import ./access
import ./names

data Keyed is Row { id: Int, accession_number: Text, number_key: Text? }

// An earlier build may have stored an object with another key or with none, so this runs before the
// server does. It isn't a migration, since SQL can't work out a key. Of objects that turn out to be
// twins only one can have the key, and that's enough to refuse a third.
pub fn update_keys() {
  var after = 0
  loop {
    after = db.transaction(tx => update_keys_after(edit tx, after)) else return
  }
}

// Returns the last id of the batch, or none if it's empty. A key in ASCII is the same in every
// build.
fn update_keys_after(edit tx: Tx, after: Int) -> Int? {
  batch = tx.all<Keyed>("""
    select * from {access.objects()} where id > {after} and (number_key is null or number_key ~ '[^ -~]')
    order by id limit 1000
    """)

  for object in batch {
    key = names.number_key(object.accession_number)
    if object.number_key == key { continue }
    tx.execute("""
      update {access.objects_to_rekey()} set number_key = {key}
      where id = {object.id}
        and not exists (select 1 from {access.objects()} twin where twin.number_key = {key})
      """)
  }

  batch.last()?.id
}
