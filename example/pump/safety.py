ALARM_MMHG = 300


def max_dose(weight_kg):
    return 2 * weight_kg


# @req SW-1
def is_allowed(dose_mg, weight_kg):
    return dose_mg <= max_dose(weight_kg)


# @req SW-2
def should_alarm(pressure_mmhg):
    return pressure_mmhg >= ALARM_MMHG
