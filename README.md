# Low Dose Work Plan

A full-screen terminal program for rehearsing a maintenance job in a radioactive plant room.
