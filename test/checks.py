"""Checks that several scripts use."""


def expect_equal(actual, expected, what):
    assert actual == expected, f"{what}: expected {expected}, and got {actual}"
