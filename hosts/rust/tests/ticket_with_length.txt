Order size 12 Petite: $417.92
    $30.00   45 min  Fitting: pin the changes
    $46.67   40 min  Lift the bodice lace
    $36.67   40 min  Open the waist seam
    $41.25   45 min  Shorten the gown at the waist seam: 25 mm
    $55.00   60 min  Close the waist seam
   $128.33  110 min  Replace the bodice lace
    $30.00   45 min  Fitting: try the finished gown
   $367.92           All of the work
     $0.00           Surcharge for size 12
    $50.00           Surcharge for the Petite cut
Or size 14 Petite: $660.42
Or size 10 Petite: $967.50
Not size 8:
  the bust would have to be let out by 75 mm, and the seams allow 46 mm
  the waist would have to be let out by 80 mm, and the seams allow 46 mm
  the hip would have to be let out by 80 mm, and the seams allow 40 mm
Not size 16:
  the hip would have to be taken in by 90 mm, and the seams allow 80 mm
