# changeover

Reorders a queue to bring similar items together and cut switching costs, while no item moves more than a set number of places.
