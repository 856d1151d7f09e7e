# riverflow

Turns revised river gauge readings into daily flows.
