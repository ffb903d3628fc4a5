# Sheet metal bend table

A full-screen terminal program that works out the flat length to cut for a folded part.
