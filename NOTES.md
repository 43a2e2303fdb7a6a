# Notes

## Open questions
- **What can the tag reader tell?** The library takes it that each read comes with a signal strength,
  and that only a tag inside the crate reads clearly. With no such difference, nothing could tell an
  untagged lamb in the crate from the tagged one behind it.
- **What is the third pen for?** The pens are taken to be *sale*, *paddock* (kept, withheld or not
  wanted) and *check* (somebody has to look at it). Kept and withheld animals share the paddock.
- **What confirms an exit?** It's taken to be a beam across the pen's mouth, together with an empty
  scale and a shut exit. If those fail, the shepherd says where the animal went.

## Rules that always hold
1. An animal marked to keep or withhold never goes to the sale pen.
2. An animal of uncertain identity never goes to the sale pen.
3. The entry and the exit are never open together.
4. A pen's count changes only when an exit is confirmed.
5. No more lambs are sold than the truck has places.
6. The truck is filled with the heaviest suitable lambs, as nearly as can be done without seeing
   the rest of the mob first.
