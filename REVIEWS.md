# Reviews

## 2027-01-08, at 9ec9c68
**No bug found.** These were tried on the running server, with Postgres:
- 400 random exercises, with cycles and keys that are links, compared with a separate model. About 2,600 corrections, 4,600 practice edits and 1,300 answers were mixed with resets and closings. Effects, copies, kept rows and earlier attempts all matched. Those predictions were all correct, and the verdicts on wrong ones were only read and spot-checked.
- The edges of values and ids, misspelled and repeated fields, and names such as `NULL`, `{a,b}` and `\u0000`, followed through to the summary.
- A stranger, another student and an assistant, on routes that aren't theirs, and one idempotency key used for two requests and by two people.
- Corrections, double answers and closing at once, and 1,010 attempts, eight at a time, against the cap.
- Killing a busy server six times, and retrying every request across two servers. Each counted once.
- A summary of 300 students' answers to 50 questions. It took 0.7 s when each answer missed 200 effects, and 18 s when each missed 3,000.

### Gaps, for the owner to decide
README.md or NOTES.md allows each of these, but they could hurt someone. The worst is first. The first three use this exercise: books 10 and 11 cascade from author 1, review 100 has a `set_null` link to book 10, and the instructor corrects book 11's `author` to 2.

1. **An instructor who tries her own assignment locks its mistake in.** She answers "delete author 1", sees the mistake, and corrects it before any student has answered. She gets 200, with no word that the assignment kept the old rows. A student who predicts from the corrected exercise is marked wrong for missing book 11, and it counts against `cascade`. Only `GET /assignments/:id` shows the old rows. Should a staff answer hold the rows, and should a correction's reply name the assignments that it didn't reach?
2. **The first student to answer can be marked on rows that they never saw.** A student reads the assignment, the correction is made, and the student sends what was the right answer. It's marked wrong, counts against `cascade`, and a second try gets `already_answered`. `GET /assignments/:id` read the same before and after the correction. Should such an answer be refused, so that the student can look again?
3. **A copy can miss a correction, and its owner isn't told.** A student who changed author 1's key to 5 and back still has book 11 under author 1. An edit that's under way has a stranger result: on an exercise of 200 rows and 16 columns, the copy showed the correction and then lost it, in 14 of 20 timed tries. Should a copy say when it's behind, so that the student knows to reset it?
4. **An instructor can act as anyone, and keep a way in.** One who hands out a student's token signs that student out, and can use up their one answer. One who hands out account 1's token still gets in with that after her own is replaced. No route lists staff accounts or their tokens.
5. **A twin exercise gives the answers away.** With the same tables defined twice, a student who got `answer_first` practiced on the twin, sent its `effects` as the answer, and was marked correct. Near twins are likely, since defining an exercise again used to be the only way to mend it, and none can be removed.
6. **Some mistakes never reach the assistants' tallies.** Predicting `[]` for a change to a key that's taken is marked wrong, but counts against no kind of link.
7. **One student can slow the others.** While one sent 100 attempts at once on an exercise of the largest size, a classmate waited up to 2.3 s to read a small copy. None of the classmate's requests failed.

## 2027-01-08, at b0393f3
**No bug found.** This looked where the review above didn't, on the running server, with Postgres:
- Verdicts on 26,000 wrong predictions, over 1,200 random exercises, compared with a separate model of NOTES.md. Each was also sent to a shuffled twin. Verdicts, marks and the assistants' tallies all matched.
- Data from the first build (845b12c), carried through the one with assignments (def79db) to this one. Attempts, a copy, tallies, a summary and a retry all read the same.
- Cutting the database's connections 25 times during 8,000 attempts, answers and corrections. With retries, each attempt and answer counted once, and everyone was marked on the same rows.
- An answer that was stuck behind a lock while its assignment was being closed. It got 503 after 30 s, and wasn't recorded.
- 300 students at once, each sending a wrong answer of 3,000 effects with long names and keys. All got 201 within 13 s, and the server peaked at 1 GB.
- Paging through 75,000 attempts and 1,500 students, bad cursors and filters, odd text and 64-bit integers as new keys, and reusing an idempotency key after a refusal.

### Gaps, for the owner to decide
The seven above are still open. README.md and NOTES.md allow these too, or don't cover them. The worst is first. The first three use the exercise in TICKET.md's cases.

8. **A student who sees both reasons for a block is marked wrong.** Changing book 20's key to 10 takes a key that's in use, and would leave loan 200's `block` link dangling. Naming both is wrong, with the loan as `unexpected`, and so is naming only the loan. The explanation never mentions the loan, though NOTES.md says that it gives what would have happened. The like case goes the other way: if a key that's a link would point at no row, and a `block` link points at it, the student has to name both. An assignment gives just one try. Should both blockers be accepted, or else README.md tell students that a taken key hides all else?
9. **Taking `set_null` for a cascade can count against `block`.** Add flag 300, with a `block` link to review 100. A student deletes book 10, thinks that the review goes too, and so predicts that the flag blocks. The only verdict is that `block` is wrong, though that's the kind that they understood. They couldn't have listed the review, since a prediction can't mix blockers with changes. Should a wrong blocker count against the link that spares its target?
10. **A bigger mistake can turn a wrong verdict into a right one.** A student deletes author 1, lists the real effects, and adds that book 20 is deleted. `cascade` is wrong. If they add that author 2 is deleted too, `cascade` and `set_null` are both right, since author 2 counts against no kind, and excuses book 20. Should a mistake that counts against nothing excuse another?
11. **A server that's still on the build before corrections marks on other rows.** Beside this build, it ignored an assignment's kept rows, so the same question had 4 effects for one student and 3 for the next, against rule 12. It also starts on the newer database, with only a line in its log, so going back a version would do the same. Should README.md say that no older server may run once a correction has been made?
12. **A student can't be removed.** One who has left, or was added twice, counts among the `students` of every summary, so `finished` never reaches that number. Should an instructor be able to retire an account?
13. **A filter that doesn't exist is ignored.** For staff, `GET /attempts?assignment_id=7` and `?student=5` both get 200, and list everyone's attempts at everything. Should they get 400, as an unknown field in a body does?

Two lines of NOTES.md also disagree, on a rare input. Say that a cascade deletes a row, and an entry names one of its other links. One line excuses that only if the link would have been emptied, and another whenever its target is wrongly expected to get another key. The program and the model follow the second. Following the first would have changed 3 of another 33,000 wrong predictions' verdicts.
