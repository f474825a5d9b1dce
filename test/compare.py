"""Compares how fast two servers read one database."""
import statistics

from timing import timed

# Two copies of one build can measure 5% apart.
MOST_RATIO = 1.08


def is_as_fast(name, path, start_tested, start_other, least_tries=1):
    """Starts both servers, and asks them in turn. Their answers have to be the same.

    The machine's speed varies, so each time is compared with the one beside it. While the tested
    server looks slower, both are started again and asked more, and every try counts in the verdict.
    """
    tested_times, other_times = [], []
    for tries in range(1, 11):
        with start_tested() as tested, start_other() as other:
            assert tested.get(path) == other.get(path), name
            turns = [(tested, tested_times), (other, other_times)]
            for server, times in (turns + turns[::-1]) * 6:
                with timed() as reading:
                    server.get(path)
                times.append(reading.seconds)
        ratios = [a / b for a, b in zip(tested_times, other_times)]
        ratio = statistics.median(ratios)
        if tries >= least_tries and ratio <= MOST_RATIO:
            break

    seconds, usual = map(statistics.median, (tested_times, other_times))
    print(f"{seconds:.3f} s against {usual:.3f}, and {ratio:.2f} times by pairs  {name}", flush=True)

    # A busy machine can move the median by chance, but it won't lose two thirds of 120 pairs.
    return ratio <= MOST_RATIO or statistics.mean(each > 1 for each in ratios) < 2 / 3
