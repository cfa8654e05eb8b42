# hugepool
A pool of huge pages that can be shrunk while guests are using it. SPEC.md says what it has to do.
