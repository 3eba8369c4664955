# Outback Road Reopening Desk

A TCP dialogue in which grader operators report damaged and repaired stretches of road.

    stet build
    tmp/main --listen 127.0.0.1:7070 --map example.map
