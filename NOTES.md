# Notes

## Open questions

- **Are two identical entries one baptism?** They're taken to be, so that an addition can be
  repeated after a crash. Two baptisms that agree in every other field need different notes.
- **May the variants change once an index exists?** Not in place: that would refile entries all over
  the file, and SPEC.md allows a rewrite only for fullness. Make a new index from the old one.
- **What is the limit on fullness?** SPEC.md gives no number. It's 70% of the slots.

## Rules that must always hold

1. Once I'm told that a baptism is filed, it's in the index exactly once, whatever crashes later.
2. The file stays sorted and readable, in lines of equal width.
3. An entry comes back exactly as I spelled it, and any supplied variant of its surname finds it.
4. A search never sees a half-finished shuffle. It's repaired first.
5. A respreading changes nothing outside its recorded stretch.
6. The whole file is rewritten only when it's fuller than the limit.
