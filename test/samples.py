"""A saved night that the scripts share."""

# Four trials and a drawing that they prove, with Ices and Popcorn switched on.
PROVED_MONDAY = {
    "night": "monday",
    "moves": [{"lineup": {"bits": bits}, "is_tip": False} for bits in [15, 10, 12, 7]],
    "drawing": {
        "main_rating": 10,
        "cords": [["a", {"source": "generator", "rating": 7}]],
        "sockets": ["a", "generator", "a", "a"],
    },
    "switches": {"bits": 6},
}
