# Grid Trust Paths

An HTTP service that finds valid chains of institutional endorsement for computing grid users, and predicts which long jobs will outlast their credentials. It's being built, and SPEC.md describes it.
