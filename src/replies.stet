// What several modules' routes reply with.
import json { Json }
import sql { Row }

// The id of a new account, exercise or assignment.
pub data Added is Json, Row { id: Int }
