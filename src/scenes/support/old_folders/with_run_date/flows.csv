station,date,flow_m3s,quality,source
obidos,2026-03-01,,sensor_fault,automatic
obidos,2026-03-02,600.000,screened_fair,manual
obidos,2026-03-03,,sensor_fault,automatic
