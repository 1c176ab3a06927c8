name,formula
Acetaminophen,C8H9NO2
Acetylcarnitine,C9H17NO4
Adenine,C5H5N5
Adenosine,C10H13N5O4
Adenosine diphosphate (ADP),C10H15N5O10P2
Adenosine monophosphate (AMP),C10H14N5O7P
Adenosine triphosphate (ATP),C10H16N5O13P3
Alanine,C3H7NO2
Angiotensin II,C50H71N13O12
Arginine,C6H14N4O2
Ascorbic acid,C6H8O6
Asparagine,C4H8N2O3
Aspartic acid,C4H7NO4
Aspirin,C9H8O4
Atrazine,C8H14ClN5
Betaine,C5H11NO2
Biotin,C10H16N2O3S
"2,3-Bisphosphoglyceric acid",C3H8O10P2
Bradykinin,C50H73N15O11
Caffeic acid,C9H8O4
Caffeine,C8H10N4O2
Caffeine-d9,C8HD9N4O2
Carbamazepine,C15H12N2O
Carnitine,C7H15NO3
Cholesterol,C27H46O
Cholic acid,C24H40O5
Citric acid,C6H8O7
Cortisol,C21H30O5
Creatine,C4H9N3O2
Creatinine,C4H7N3O
Cysteine,C3H7NO2S
Diclofenac,C14H11Cl2NO2
Dopamine,C8H11NO2
Fluoxetine,C17H18F3NO
Folic acid,C19H19N7O6
Fructose,C6H12O6
Glucose,C6H12O6
Glucose 6-phosphate,C6H13O9P
Glutamic acid,C5H9NO4
Glutamine,C5H10N2O3
Glutathione,C10H17N3O6S
Glycine,C2H5NO2
Hippuric acid,C9H9NO3
Histidine,C6H9N3O2
Ibuprofen,C13H18O2
Insulin (human),C257H383N65O77S6
Isoleucine,C6H13NO2
Lactic acid,C3H6O3
Leucine,C6H13NO2
Leucine enkephalin,C28H37N5O7
Lysine,C6H14N2O2
Methionine,C5H11NO2S
Nicotine,C10H14N2
Oleic acid,C18H34O2
Palmitic acid,C16H32O2
Perfluorooctanoic acid (PFOA),C8HF15O2
Phenylalanine,C9H11NO2
Proline,C5H9NO2
Quercetin,C15H10O7
Reserpine,C33H40N2O9
Riboflavin,C17H20N4O6
Serine,C3H7NO3
Serotonin,C10H12N2O
Succinic acid,C4H6O4
Sucrose,C12H22O11
Taurine,C2H7NO3S
Testosterone,C19H28O2
Theobromine,C7H8N4O2
Theophylline,C7H8N4O2
Threonine,C4H9NO3
Thyroxine,C15H11I4NO4
Tryptophan,C11H12N2O2
Tyrosine,C9H11NO3
Uric acid,C5H4N4O3
Valine,C5H11NO2
Verapamil,C27H38N2O4
