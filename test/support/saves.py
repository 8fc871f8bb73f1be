"""The saves that the scripts start from."""
import json

# This is the page tests' night_b. It ends in "A Calm Morning", and all six refrains survive.
NIGHT_B = ["pride", "pride", "oath", "truth", "patience", "blood", "mercy"]


def load(tab, save, setup=""):
    """Opens the page in a browser that has stored only this save. `setup` runs before the page."""
    store = f"localStorage.clear(); localStorage.playhouse = {json.dumps(json.dumps(save))}"
    tab.load(f"{store}; {setup}")
