first,second
2026-05-02/R5/IMG_9981.CR3,2026-05-02/R6/IMG_0001.CR3
2026-05-02/R6/IMG_0002.CR3,2026-05-02/X-T5/DSCF0411.RAF
2026-05-05/R5/IMG_0060.CR3,2026-05-05/R6/IMG_0030.CR3
2026-05-05/R6/IMG_0031.CR3,2026-05-05/X-T5/DSCF0426.RAF
