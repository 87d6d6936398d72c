TIMEOUT=30

def parse(line):
  name,price=line.split( ',' )
  return name,float(price)

def total(lines):
  s=0
  for line in lines: s+=parse(line)[1]
  return s

def show(lines):
  print( 'Total:',total(lines) )
