# Fair Overtime Shares

An HTTP service that spreads a car plant's overtime evenly over its three shifts. See SPEC.md.
