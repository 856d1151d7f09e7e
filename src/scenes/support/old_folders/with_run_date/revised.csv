revision,revised_on,station,date,old_flow_m3s,old_quality,old_source,flow_m3s,quality,source
1,2027-01-07,obidos,2026-03-01,500.000,fair,automatic,,sensor_fault,automatic
1,2027-01-07,obidos,2026-03-02,500.000,fair,automatic,600.000,screened_fair,manual
1,2027-01-07,obidos,2026-03-03,500.000,fair,automatic,,sensor_fault,automatic
