# Foreign Key Practice Lab

An HTTP service on Postgres, where students predict what a delete or a key change does to small linked tables, and get a row-by-row explanation.
