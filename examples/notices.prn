Ruth Abbott                Peter Dunn                 Hal Fujita
14 Mill Ln                 9 Orchard Ct               PO Box 311
Salem OR 97301             Turner OR 97392            Keizer OR 97303



Omar Bashir                                           Ada Greer
Bashir Hardware                                       c/o Marion Trust
220 Commercial St                                     75 State St
Keizer OR 97303                                       Suite 200
                                                      Salem OR 97301

Lena Castillo              Grace Eriksen              Ivan Holt
1840 Willamette Heights Dr 57 Ferry St                301 Pine St
Salem OR 97302             Salem OR 97301             Turner OR 97392
Mae Ito                    Bea Kowalski
4120 North Santiam River Highway8 Ash Ave
Turner OR 97392            Keizer OR 97303



Carl Jensen                Sam Lund
66 Union St                12 High St
Salem OR 97301             Salem OR 97302
