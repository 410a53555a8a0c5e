# Office air handler

A simulated ventilation unit for a small office, served over UDP.

    stet build
    tmp/main --port 4780 --speed 60
