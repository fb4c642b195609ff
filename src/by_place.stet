// Keeps a search for one place's rows on an index by place, so that other places' histories can't
// slow it (rule 12 in NOTES.md). Put one of these after the `=`, and begin the order with the
// place:
//
//     where place_id = {by_place.only(id)} order by place_id desc, id desc limit 1
//
// Each means the same as the plain id, but don't simplify it to that. Postgres would then know that
// the place is constant, and drop it from the order. It could then look for the last row by going
// back through every place's rows by id, and one van's long log would make other trips time out.
// With `any`, the place stays in the order, and only an index by place has that order.
//
// test/other_places.py counts the rows that each route reads.
import sql { Fragment }

// For a statement that searches once for each row of a table that it calls `wanted`.
pub const wanted: Sql = "any(array[wanted.place_id])"

pub type OnePlace {}

// The inner `select` keeps Postgres from reading the whole table for a place that has a good share
// of it.
pub fn only(place_id: Int) -> Fragment<OnePlace> { "any(array[(select {place_id}::bigint)])" }
