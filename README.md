# tremor
A compact trie filter that tells a seismic archive which files certainly hold no tremors between two
instants. SPEC.md describes it, and NOTES.md lists its rules.
