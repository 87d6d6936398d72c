from util import read_text

print(read_text('a'))
