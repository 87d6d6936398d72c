# The glue only needs Python's standard library.
