# Runs Above Expectation

An HTTP service on Postgres that learns how many runs each situation in a baseball game is worth, and ranks batters by how much their plays improved those situations.
