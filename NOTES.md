# Notes

## Open questions
- **Whose opening counts?** SPEC.md says "first observed opening", and Linux doesn't tell an
  ordinary user who opened a file. So anyone's opening counts, apart from the one that an edit is
  written through. An editor that loads a file during the build, or `sed -i`, therefore makes its
  own edit a late one. That can cost a needless repeat, but never hides a mixed build.
- **Should an edit to a file that the build never opens taint?** By SPEC.md it doesn't. But `make`
  may have judged the file up to date from its time alone, just before the edit. The report lists
  such files apart, and the verdict ignores them.

## Rules that must always hold
1. If I change a source after it was first opened, its stage is tainted, even if I put the bytes
   back.
2. If I only save a source before its first use, nothing is tainted.
3. I'm told to repeat every stage that's in question and every stage built from one, and no other.
4. A stage's declared generated files never taint that stage.
5. If events were lost, the build is never called clean.
