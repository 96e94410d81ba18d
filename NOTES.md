# Notes

## Open questions
- **How does a formula fail?** SPEC.md doesn't say. Here it returns NaN, as C's own functions do. An infinite value is a blowup, and not a failure.
- **Is there one tolerance or two?** SPEC.md gives one, on the formula's value. The caller also gives a `resolution`, which says how closely to locate the input.
- **What if the budget is too small for the first sampling?** The request is refused before any call. The other choice was to thin the grid, which would spend the whole budget on a search that wasn't asked for.
- **Are jumps and poles wanted where the sign stays the same?** They can't be mistaken for roots, so no calls are spent on finding them.

## Rules that must always hold
1. Whatever is called a root is an input at which my formula really gave a value within my tolerance of zero.
2. My formula is never called twice with the same input.
3. My formula is never called outside my range.
4. My formula is never called more often than my budget allows.
5. Nothing that the search saw is hushed up. Each sign change, zero and failure is in some finding, even if the budget ran out.
6. The samples in a finding are my formula's own answers.
7. The search ends, and doesn't crash my program, whatever my formula returns.
