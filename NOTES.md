# Notes

## Open questions about the spec
- **Where do used, variable and absent begin?** The spec gives no numbers. Each study has its own cutoffs, which start as: known from 5 chances, absent up to 10%, and used from 90%.
- **Where does a variable form belong on a step?** Between the used forms and the absent ones, as is usual for such scales. A step takes up the first few forms, and any number of the last of those may still be variable. So a variable form to the left of a used one is an exception.
- **Which step, when several tie?** The lowest, and the screen says that it's tied. Unknown cells often cause such a tie.

## Rules that must always hold
1. A form with too few chances to occur stays unknown. It never counts as absent, or as an exception.
2. Each speaker is placed at the step with the fewest exceptions for the displayed order, and the cells that are marked are those exceptions.
3. Rearranging the table never changes anyone's counts, and never drops or repeats a speaker or a form.
4. Asking for a better order never gives me one with more exceptions.
5. The shuffled tables get as good a search as mine, so noise doesn't pass for a ladder.
6. I'm only told to ask about what's still unknown.
7. What I entered is saved, or I'm told that it isn't. A file that can't be read, or that someone else has changed, is never overwritten.
