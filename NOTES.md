# Notes

## Open questions
- **Which console?** The spec names none, so this project invents one, which README.md describes.
- **How long is an array whose index the code never limits?** Nothing in the binary says. We guess
  that it runs up to the next known object, count its elements as known accesses, and list the guess
  as doubtful. Swapping only the first element would be safer, but would leave most tables as they were.

## Rules that must always hold
1. A field is swapped only when every known access agrees on its position and width, and then it's
   always swapped.
2. Conflicting or untouched bytes stay as they are, and every one of them is listed.
3. Converting twice with the same layouts restores the original data exactly.
4. If no doubt is listed, the game does on the new machine what it did on the old one.
5. Layouts and strides are inferred in nearly linear time.
6. Damaged input is refused with a message, and the input files are never overwritten.
