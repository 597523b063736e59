# Notes

## Open questions
- **Does a part that is circled by two supplies need both, or either?** The spec doesn't say. Here
  it needs both, which can overstate a risk but can't hide one. To say that either will do, draw
  the two supplies as parallel blocks in front of the part.
- **Where does a failure with no estimate rank?** Here it comes first, marked `?`, since it may be
  the likeliest. The program never makes up odds.

## Rules that must always hold
1. Every single failure and every pair that ends the service is listed, and nothing else is.
2. A pair is listed only if neither member would end the service alone.
3. A part that I draw in several places is one part, and fails everywhere at once.
4. When a supply fails, everything that depends on it for power fails with it.
5. Moving blocks without changing their connections or groups never changes the results.
6. The report puts likelier failures before less likely ones, by my odds.
7. I don't lose my drawing, and a file that the program can't read is never overwritten.
