// Instructors define exercises, and anyone who's signed in can read them.
import error
import json { Json }
import sql { Row }
import server/db { Page, Tx }
import server/http { Created, SignedIn }
import server/owned
import server/row
import server/verbs { Verbs }
import ./access { Exercise, Instructor }
import ./dataset { Dataset, Table }

pub fn add_routes(edit router: http.Router<Text>) {
  router.change("POST /exercises", add_exercise)
  router.read("GET /exercises", list_exercises)
  router.query("GET /exercises/:id", show_exercise)
}

pub type Title = Text where 1 <= it.char_count() <= 200

data NewExercise is Json { title: Title, tables: List<Table> }
data Added is Json, Row { id: Int }

fn add_exercise(instructor: Instructor, edit tx: Tx, new: NewExercise) -> Created<Added> {
  claim if succeeds { Dataset { tables: new.tables }.is_sound() }

  start = Dataset { tables: new.tables }
  start.validate() catch flaw { fail flaw.refusal() }
  Created(row.required(tx.execute_one<Added>("""
    insert into {access.exercises_to_manage(instructor)} (title, dataset)
    values ({new.title}, {json.AsText(start)}) returning id
    """)))
}

data Summary is Json, Row { id: Int, title: Text }

fn list_exercises(_: SignedIn<Text>, paging: owned.Wanted<100>) -> Page<Summary> {
  db.page<Summary>(access.exercises(), "id", paging.page())
}

data ExerciseView is Json { id: Int, title: Text, tables: List<Table> }

fn show_exercise(_: SignedIn<Text>, edit tx: Tx, id: Int) -> ExerciseView {
  exercise = find(edit tx, id)
  ExerciseView { id, title: exercise.title, tables: exercise.dataset.value.tables }
}

// Fails with 404 if there's no such exercise.
pub fn find(edit tx: Tx, id: Int) -> Exercise {
  error.found(tx.find<Exercise>(access.exercises(), id))
}
