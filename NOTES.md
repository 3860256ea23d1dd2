# Notes

## Open questions about the spec
- **Must failures that share any line be grouped?** The spec only says that a group has a shared line. Every test prints its runner's banner, so grouping by any line would make one useless group. Here, boilerplate groups nothing (README.md says how it's recognized).
- **Is "longer" in characters or bytes?** Here it's characters (Unicode code points).
- **How does the failure output arrive?** Here it's a file for each failed test.
- **Can a signature span lines?** Here it can't. Register a two-line stack frame by its more telling line.

## Rules that must always hold
1. The signature that a failure is labeled with occurs in its output, and a failure in which any signature occurs gets a label.
2. No signature that occurs in the output is longer than the one chosen. Of equally long ones, the one registered earliest wins.
3. Every unmatched failure is in exactly one group, and no labeled failure is in any.
4. The members of a group of two or more all share at least one masked line.
5. Adding a signature never loses, changes or reorders the known issues, even after a crash or when two people add at once.
