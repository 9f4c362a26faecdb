# Infusion pump

## SYS-1: Safe infusion
The pump shall protect the patient during an infusion.

## SW-1: Dose limit
Parent: SYS-1

The pump shall refuse a dose above 2 mg for each kg of body weight.

## SW-2: Occlusion alarm
Parent: SYS-1

The pump shall raise an alarm when line pressure reaches 300 mmHg.
