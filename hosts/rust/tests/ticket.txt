Order size 12: $422.92
    $30.00   45 min  Fitting: pin the changes
    $46.67   40 min  Lift the bodice lace
    $13.75   15 min  Open the side seams
    $22.92   25 min  Open the zipper seam
    $18.33   20 min  Let out the side seams at the waist: 9 mm left, 8 mm right
    $27.50   30 min  Let out the zipper seam at the waist: 8 mm
    $27.50   30 min  Take in the zipper seam at the hip: 10 mm
    $22.92   25 min  Close the side seams
    $55.00   60 min  Close the zipper seam
   $128.33  110 min  Replace the bodice lace
    $30.00   45 min  Fitting: try the finished gown
Or size 14: $447.50
Not size 8:
  the bust would have to be let out by 75 mm, and the seams allow 46 mm
  the waist would have to be let out by 105 mm, and the seams allow 46 mm
  the hip would have to be let out by 70 mm, and the seams allow 40 mm
Not size 10:
  the waist would have to be let out by 65 mm, and the seams allow 46 mm
Not size 16:
  the hip would have to be taken in by 100 mm, and the seams allow 80 mm
