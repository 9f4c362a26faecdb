from pump import safety


# @req SW-1
def test_dose_limit():
    assert safety.is_allowed(140, 70)
    assert not safety.is_allowed(141, 70)
