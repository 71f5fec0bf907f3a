# Notes

## Open questions
- SPEC.md doesn't say which cyclic checksum is meant. The default is CRC-32, and `--algorithm` offers the other common ones.
- SPEC.md doesn't say how short a chain is. The default is four mishaps, so that the four causes that it names can all happen to one file.

## Rules that must always hold
1. Every restoration that I'm offered, and every file that's written for me, has exactly the length and checksum that I gave.
2. My original is never overwritten or changed, and nor is any other file.
3. Simpler explanations come first.
4. If two different restorations fit, I'm shown both and told that it's ambiguous, and neither is written until I choose. Two explanations of the same bytes aren't an ambiguity.
5. An explanation is true to my file: doing those mishaps to the restoration gives exactly the file that I have.
6. If a short chain of the known mishaps damaged my file and destroyed no information, my real original is among the restorations.
