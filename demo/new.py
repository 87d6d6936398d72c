TIMEOUT = 60  # seconds


def total(lines):
    amount = 0
    for line in lines:
        amount += parse(line)[1]
    return amount


def show(lines):
    print("Total:", total(lines), flush=True)


def parse(line):
    name, price = line.split(",")
    return name, float(price)
