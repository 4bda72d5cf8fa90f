# Notes

## Open questions
- **What if a factor isn't linear or quadratic?** `x^3 > 2` has an endpoint that square roots can't
  write. The command names that factor and refuses the problem. It never rounds an endpoint.
- **Is `1/2x` half of x, or 1 over 2x?** Books differ, so the command asks for parentheses.

## Rules that must always hold
1. A number that makes one of my denominators zero is never in the solution, even if the factor
   cancels.
2. The solution has every number that makes my inequality true, and no other.
3. Endpoints are compared exactly: √8/2 is √2, and 1.41421356 is not.
4. My answer is accepted if it's the same set as the solution, however I wrote it, and only then.
5. If I'm told that I'm wrong, I get a number that really shows it when I put it into my inequality.
6. If the command can't read or solve what I typed, it says so. It doesn't guess.
