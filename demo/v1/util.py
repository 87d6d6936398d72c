def load(p):
    return open(p).read()

def clean(text):
    return text.strip()[:80]
