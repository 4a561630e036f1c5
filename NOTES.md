# Notes

## Open questions
- **Are "the required core" and "the required number of judges" one number?** Two panels that each keep two of three usual judges may share only one. So an instrument has both, `min_core` and `min_shared`, and both are enforced.
- **May a judge who is only busy be replaced?** The spec replaces former teachers. So offers wait for the other usual judges, and only the office can seat a substitute for another reason.
- **How soon is "shortly"?** Warmup ends 5 to 15 minutes before the audition.
- **What if a former teacher comes to light after the audition?** Recording it is refused until the office cancels that audition. Otherwise an applicant who played badly could void their own audition by naming a judge.
- **Does the pianist attend the warmup?** No. They're booked for the audition alone.
- **Who may apply?** Anyone who signs up. The office doesn't vet an application before it can be booked.

## Rules that must always hold
1. Nobody judges a former pupil.
2. Any two applicants for the same instrument share at least the required number of judges, and each panel keeps the required core of the usual one.
3. My warmup ends shortly before my audition.
4. A pianist is never assigned more distinct new pieces than they agreed to learn.
5. No person or room is booked for two things at once, or for a time that they didn't offer.
6. No other applicant can see or change my application.
7. A booking that was confirmed is never lost without a trace.
