// The two exercises that several modules' tests share.
import json
import ./dataset { Dataset, Table }
import ./edits { Edit, Effect, KeyChange }
import ./predictions { RowEffect }
import ./rows { Name, Row, RowId }

// Author 1's book has a review, and author 2's book is on loan. This one has the awkward cases: an
// empty link, a text key that isn't called `id`, and links whose actions depend on the event.
pub const library_tables: Str = `
  [
    {"name":"author","key":"id","columns":["id","name"],
     "rows":[{"id":1,"name":"Austen"},{"id":2,"name":"Borges"}]},
    {"name":"book","key":"id","columns":["id","author_id"],
     "links":{"author_id":{"table":"author","on_delete":"cascade","on_key_change":"cascade"}},
     "rows":[{"id":10,"author_id":1},{"id":20,"author_id":2}]},
    {"name":"review","key":"id","columns":["id","book_id"],
     "links":{"book_id":{"table":"book","on_delete":"set_null","on_key_change":"cascade"}},
     "rows":[{"id":100,"book_id":10},{"id":101,"book_id":null}]},
    {"name":"loan","key":"code","columns":["code","book_id"],
     "links":{"book_id":{"table":"book","on_delete":"block","on_key_change":"set_null"}},
     "rows":[{"code":"L1","book_id":20}]}
  ]
  `

pub fn library_rows() -> List<Row> {
  Dataset { tables: json.decode<List<Table>>(library_tables) }.rows()
}

// Author 1 has two books, one with a review, and author 2's book is on loan. This one is for
// assignments and corrections, so author 1's name is mistyped, and author 2's is left out.
pub const lent_books: Str = `
  [
    {"name":"author","key":"id","columns":["id","name"],"rows":[{"id":1,"name":"Austin"},{"id":2}]},
    {"name":"book","key":"id","columns":["id","author"],
     "links":{"author":{"table":"author","on_delete":"cascade","on_key_change":"cascade"}},
     "rows":[{"id":10,"author":1},{"id":11,"author":1},{"id":20,"author":2}]},
    {"name":"review","key":"id","columns":["id","book"],
     "links":{"book":{"table":"book","on_delete":"set_null","on_key_change":"set_null"}},
     "rows":[{"id":100,"book":10}]},
    {"name":"loan","key":"id","columns":["id","book"],
     "links":{"book":{"table":"book","on_delete":"block","on_key_change":"block"}},
     "rows":[{"id":200,"book":20}]}
  ]
  `

// Reads a list such as "deleted book 10, emptied review 100 book_id".
pub fn effects(text: Str) -> List<RowEffect> {
  if text.is_empty() { return [] }
  text.split(',').map(entry => {
    words = entry.words().list()
    RowEffect {
      effect: Effect.from_name(words[0]) else panic("no such effect"),
      table: words[1],
      key: if words[2].to_int() is some(number) { :number(number) } else { :text(words[2]) },
      column: words.get(3),
    }
  })
}

pub fn delete_of(table: Name, key: Int) -> Edit { :delete(RowId { table, key: :number(key) }) }

pub fn key_change_of(table: Name, key: Int, new_key: Int) -> Edit {
  :key_change(KeyChange { table, key: :number(key), new_key: :number(new_key) })
}
