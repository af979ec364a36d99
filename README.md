# fuzzypatch
Applies edits to a sequence that has drifted since they were made. SPEC.md describes it.
