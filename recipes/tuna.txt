# An example for the simulator, and not a process for real food.
# Temperatures are in degrees Celsius, and a round stands for one minute.
heat to 116.0 within 30 rounds
hold for 55 rounds within 65 rounds
cool to 40.0 within 30 rounds
