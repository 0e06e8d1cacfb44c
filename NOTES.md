# Notes

## Open questions about the spec
- **What should the exit code be?** A plain pipeline gives its last stage's, which hides a failure
  further up. The spec wants failures reported, so we give the code of the last stage that failed.
- **Should a failure stop the other stages?** We assume not, since the output has to be the plain
  pipeline's. The neighbors see what they would in a shell: the end of their input, or SIGPIPE.

## Rules that must always hold
1. My output is byte for byte what the plain pipeline would have produced.
2. A stage that fails or quits early is reported, and a failure never exits with 0.
3. A pipeline that would end in my shell ends here too.
4. A stage that's only backed up behind a slower one, or starved by one, isn't blamed.
5. A stage that reads everything before it writes has its phases judged separately.
6. When the evidence is close, the report says so.
7. Profiling all afternoon takes no more memory than profiling for a few minutes.
