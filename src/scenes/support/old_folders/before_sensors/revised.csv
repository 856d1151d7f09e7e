revision,revised_on,station,date,old_flow_m3s,old_quality,old_source,flow_m3s,quality,source
1,2027-01-07,obidos,2026-03-04,500.000,fair,automatic,600.000,fair,mixed
