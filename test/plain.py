"""The plain loop that the scripts compare the built program with."""
import collections
import math

# Each extreme is a number and the first row that has it.
Figures = collections.namedtuple("Figures", "numbers missing text low high mean spread skew")


def figures_of(cells, missing_words=("", "NA"), text_words=()):
    """`cells` has each cell of a field, after its row's number."""
    numbers, missing, text, low, high = [], 0, 0, None, None
    for row, cell in cells:
        if cell in missing_words:
            missing += 1
        elif cell in text_words:
            text += 1
        else:
            value = float(cell.strip('"'))
            numbers.append(value)
            if low is None or value < low[0]:
                low = (value, row)
            if high is None or value > high[0]:
                high = (value, row)

    count = len(numbers)
    mean = math.fsum(numbers) / count
    spread = math.sqrt(math.fsum((x - mean) ** 2 for x in numbers) / count)
    skew = math.fsum(((x - mean) / spread) ** 3 for x in numbers) / count
    return Figures(count, missing, text, low, high, mean, spread, skew)


def expect_printed(table, name, figures, copies=1):
    """The table's line for that field is that of a file with this many copies of the cells."""
    line = next(line for line in table.splitlines() if line.startswith(name + " "))
    counts = [count * copies for count in (figures.numbers, figures.missing, figures.text)]
    shape = [float(f"{figures.mean:.6g}"), float(f"{figures.spread:.6g}"), round(figures.skew, 2)]
    wanted = [*counts, *figures.low, *figures.high, *shape]
    assert [float(word) for word in line.split()[1:]] == wanted, (line, wanted)
