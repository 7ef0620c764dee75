# Reviews

## 2027-01-08, at 9ec9c68
**No bug found.** These were tried on the running server, with Postgres:
- 400 random exercises, with cycles and keys that are links, compared with a separate model. About 2,600 corrections, 4,600 practice edits and 1,300 answers were mixed with resets and closings. Effects, copies, kept rows and earlier attempts all matched. Those predictions were all correct, and the verdicts on wrong ones were only read and spot-checked.
- The edges of values and ids, misspelled and repeated fields, and names such as `NULL`, `{a,b}` and `\u0000`, followed through to the summary.
- A stranger, another student and an assistant, on routes that aren't theirs, and one idempotency key used for two requests and by two people.
- Corrections, double answers and closing at once, and 1,010 attempts, eight at a time, against the cap.
- Killing a busy server six times, and retrying every request across two servers. Each counted once.
- A summary of 300 students' answers to 50 questions. It took 0.7 s when each answer missed 200 effects, and 18 s when each missed 3,000.

### Gaps, for the owner to decide
README.md or NOTES.md allows each of these, but they could hurt someone. The worst is first. The first three use this exercise: books 10 and 11 cascade from author 1, review 100 has a `set_null` link to book 10, and the instructor corrects book 11's `author` to 2.

1. **An instructor who tries her own assignment locks its mistake in.** She answers "delete author 1", sees the mistake, and corrects it before any student has answered. She gets 200, with no word that the assignment kept the old rows. A student who predicts from the corrected exercise is marked wrong for missing book 11, and it counts against `cascade`. Only `GET /assignments/:id` shows the old rows. Should a staff answer hold the rows, and should a correction's reply name the assignments that it didn't reach?
2. **The first student to answer can be marked on rows that they never saw.** A student reads the assignment, the correction is made, and the student sends what was the right answer. It's marked wrong, counts against `cascade`, and a second try gets `already_answered`. `GET /assignments/:id` read the same before and after the correction. Should such an answer be refused, so that the student can look again?
3. **A copy can miss a correction, and its owner isn't told.** A student who changed author 1's key to 5 and back still has book 11 under author 1. An edit that's under way has a stranger result: on an exercise of 200 rows and 16 columns, the copy showed the correction and then lost it, in 14 of 20 timed tries. Should a copy say when it's behind, so that the student knows to reset it?
4. **An instructor can act as anyone, and keep a way in.** One who hands out a student's token signs that student out, and can use up their one answer. One who hands out account 1's token still gets in with that after her own is replaced. No route lists staff accounts or their tokens.
5. **A twin exercise gives the answers away.** With the same tables defined twice, a student who got `answer_first` practiced on the twin, sent its `effects` as the answer, and was marked correct. Near twins are likely, since defining an exercise again used to be the only way to mend it, and none can be removed.
6. **Some mistakes never reach the assistants' tallies.** Predicting `[]` for a change to a key that's taken is marked wrong, but counts against no kind of link.
7. **One student can slow the others.** While one sent 100 attempts at once on an exercise of the largest size, a classmate waited up to 2.3 s to read a small copy. None of the classmate's requests failed.
