# Gown size and alterations
A library for a Rust program. It compares a bride's measurements with a maker's sizes, and returns the size to order, with the alterations and fittings that it would need.
