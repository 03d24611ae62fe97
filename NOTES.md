# Notes

## Open questions
- Should "arbitrary" removal work live too? SPEC.md only names oldest-first and priority removal as live, so removing any item at any time needs a known timeline.
- Is an item alive at the time that its life ends? Here it isn't, and it is at the time that its life begins.
- Which priority leaves first? Here it's the lowest, so that a deadline can be a priority. Of equal ones, it's the oldest.
- Should a query's failure be wrapped? Here it's passed on as it is, so a caller can't tell a refusal of their timeline from a `BadTimeline` that their query failed with. Wrapping would tell them apart, but change every caller's `catch`.

## Rules that must always hold
1. Whenever I query my structure, it holds exactly the items that are alive then, on top of what it held when I handed it over.
2. Only the latest addition is ever rolled back, and never one that I made myself.
3. On a timeline, no item is added more than a logarithmic number of times in the number of questions.
4. Every question gets its own answer, in the order that I listed them.
5. A queue removes its oldest item, and a priority queue the one with the lowest priority. Neither loses or repeats any other.
6. After a timeline, my structure is as it was, even if my query failed.

## Other rules
- Questions with the same time are asked in the order that they're listed.
- A lifetime that ends when it starts is accepted. An item that no question would see is never added.
- Items are never compared. One that's pushed twice, or has two overlapping lifetimes, is held twice.
