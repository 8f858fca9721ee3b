"""Writes a payroll in the demo's layout to time the command on: payroll.py RECORDS > FILE

It has 100,000 different workers, over and over. One name in ten is accented or Bengali.
"""
import random
import sys

PLAIN = "Li Na Ana Abdur Rahima Khatun Mohammad Rahman Shirin Akter Sultana Chowdhury Hossain".split()
ACCENTED = "José María André Zoë Núñez Gonçalves Nguyễn Thị Hương Müller".split()
BENGALI = "রহিমা খাতুন আলী মিয়া বেগম আক্তার রানী দাস হোসেন".split()


def name():
    words = random.choices([PLAIN, ACCENTED, BENGALI], [18, 1, 1])[0]
    whole = " ".join(random.choices(words, k=random.randint(2, 3))).encode()
    return whole[:24].decode(errors="ignore").encode().ljust(24)


def digits(count):
    return bytes(random.choices(b"0123456789", k=count))


def worker(number):
    net = random.randrange(10 ** random.randint(4, 8))
    section = random.choice([b"SEW", b"QA", b"CUT", b"PACK"])
    account = digits(random.randint(5, 12))
    return b"%05d%s%-4s%-12s01%s%09d%09d\n" % (
        number, name(), section, account, digits(9), net + net // 12, net)


random.seed(1)
workers = [worker(number) for number in random.sample(range(100_000), 100_000)]
rounds, rest = divmod(int(sys.argv[1]), len(workers))
sys.stdout.buffer.writelines([b"".join(workers)] * rounds + workers[:rest])
