import sys
from util import load

print(load(sys.argv[1]))
