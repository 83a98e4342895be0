"""A saved night that the scripts share, and the two ways to store one."""
import json

# Four trials and a drawing that they prove, with Ices and Popcorn switched on.
PROVED_MONDAY = {
    "night": "monday",
    "moves": [{"lineup": {"bits": bits}, "is_tip": False} for bits in [15, 10, 12, 7]],
    "drawing": {
        "main_rating": 10,
        "cords": [["a", {"source": "generator", "rating": 7}]],
        "sockets": ["a", "generator", "a", "a"],
    },
    "switches": {"bits": 6},
}


def store_night(tab, saved):
    tab.run(f"localStorage.setItem('night-market.week.{saved['night']}', {json.dumps(saved)!r})")


def store_in_old_week(tab, saved):
    """As an earlier version would have saved it."""
    tab.run(f"localStorage.setItem('night-market.week', {json.dumps({'nights': [saved]})!r})")
