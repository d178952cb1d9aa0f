// Chooses the size of a wedding gown to order, and plans its alterations.
