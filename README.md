# Meal Tray Sequence Queue

A TCP server that feeds airline meal trays to assembly lines in cart-loading order. See SPEC.md.
