station,date,flow_m3s,quality,source
obidos,2026-03-01,500.000,fair,automatic
obidos,2026-03-02,500.000,fair,mixed
obidos,2026-03-03,500.000,fair,automatic
obidos,2026-03-04,600.000,fair,mixed
obidos,2026-03-05,500.000,fair,automatic
obidos,2026-03-06,500.000,fair,mixed
obidos,2026-03-07,500.000,fair,automatic
