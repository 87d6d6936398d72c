def read_text(p):
    return open(p).read()
