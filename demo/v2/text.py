def clean(text):
    return text.strip()[:79]
