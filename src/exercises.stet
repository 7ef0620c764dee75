// Instructors define exercises, and anyone who's signed in can read them.
import error
import json { Json }
import sql { Row }
import server/db { Page, Tx }
import server/http { Created, SignedIn }
import server/owned
import server/row
import server/row_ids { Id }
import server/verbs { Verbs }
import ./access { Exercise, Exercises, Instructor }
import ./dataset { Dataset, Table }
import ./replies { Added }

pub fn add_routes(edit router: http.Router<Text>) {
  router.change("POST /exercises", add_exercise)
  router.read("GET /exercises", list_exercises)
  router.query("GET /exercises/:id", show_exercise)
}

pub type Title = Text where 1 <= it.char_count() <= 200

data NewExercise is Json { title: Title, tables: List<Table> }

fn add_exercise(instructor: Instructor, edit tx: Tx, new: NewExercise) -> Created<Added> {
  claim if succeeds { Dataset { tables: new.tables }.is_sound() }

  start = Dataset { tables: new.tables }
  start.validate() catch flaw { fail flaw.refusal() }
  Created(row.required(tx.execute_one<Added>("""
    insert into {access.exercises_to_manage(instructor)} (title, dataset)
    values ({new.title}, {json.AsText(start)}) returning id
    """)))
}

data ListedExercise is Json, Row { id: Int, title: Text }

fn list_exercises(_: SignedIn<Text>, paging: owned.Wanted<100>) -> Page<ListedExercise> {
  db.page<ListedExercise>(access.exercises(), "id", paging.page())
}

pub data ExerciseView is Json { id: Id<Exercises>, title: Text, tables: List<Table> }

// The tables are part of the exercise's own row.
ExerciseView is row_ids.Searchable { skip tables }

pub fn view(id: Int, take title: Text, take start: Dataset) -> ExerciseView {
  ExerciseView { id: Id<Exercises>(id), title, tables: start.tables }
}

fn show_exercise(_: SignedIn<Text>, edit tx: Tx, id: Int) -> ExerciseView {
  exercise = find(edit tx, id)
  view(id, exercise.title, exercise.dataset.value)
}

// Fails with 404 if there's no such exercise.
pub fn find(edit tx: Tx, id: Int) -> Exercise {
  error.found(tx.find<Exercise>(access.exercises(), id))
}

// Replaces the starting rows of an exercise that's locked.
pub fn save(instructor: Instructor, edit tx: Tx, id: Int, start: Dataset) {
  tx.must_change("""
    update {access.exercises_to_manage(instructor)} set dataset = {json.AsText(start)}
    where id = {id}
    """)
}
