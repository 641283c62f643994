#!/usr/bin/env python3
"""Checks that whether a bank gets a menu doesn't depend on the order in which its file lists the choices.

The search takes another way through each order, so this tries its luck on the banks that are hardest to fit."""
import itertools
import random

from checks import check_that_a_menu_is_found
from tight_banks import UNLUCKY, tight_bank

for (size, seed), order in itertools.product(UNLUCKY, range(20, 30)):
    bank, rows, _ = tight_bank(random.Random(seed), size)
    rng = random.Random(order)
    rng.shuffle(bank["headings"])
    rng.shuffle(bank["destinations"])
    check_that_a_menu_is_found(f"seed {seed}, order {order}", bank, rows)
