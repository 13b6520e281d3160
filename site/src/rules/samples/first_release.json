{"world":{"now":14119,"ground":{"grains":[null,null,null,null,null,null,null,null,null,null,null,null,null,null,null,null,null,null,null,null,null,null,null,null,null,null,null,null,null,null,null,null,null,null,null,null,null,null,null,null,null,null,null,null,null,null,null,null,null,null,null,null,null,null,null,null,null,null,null,null,null,null,null,null,null,null,null,null,null,null,null,null,null,null,null,null,null,null,null,null,null,null,null,null,null,null,null,null,null,null,null,null,null,null,null,null,null,null,null,null,null,null,null,null,null,null,null,null,null,null,null,null,null,null,null,null,null,null,null,null,null,null,null,null,null,null,null,null,null,null,null,null,null,null,null,null,null,null,null,null,null,null,null,null,null,null,null,null,null,null,null,null,null,null,null,null,null,null,null,null,null,null,null,null,null,null,null,null,null,null,null,null,null,null,null,null,null,null,null,null,null,null,null,null,null,null,null,null,null,null,null,null,null,null,null,null,null,null,null,null,null,null,null,null,null,null,null,null,null,null,null,null,null,null,null,null,null,null,null,null,null,null,null,null,null,null,null,null,null,null,null,null,null,null,null,null,null,null,null,null,null,null,null,null,null,null,null,null,null,null,null,null,null,null,null,null,null,null,null,null,null,null,null,null,null,null,null,null,null,null,null,null,null,null,null,null,null,null,null,null,null,null,null,null,null,null,null,null,null,null,null,null,null,null,null,null,null,null,null,null,null,null,null,null,null,null,null,null,null,null,null,null,null,null,null,null,null,null,null,null,null,null,null,null,null,null,null,null,null,null,null,null,null,null,null,null,null,null,null,null,null,null,null,null,null,null,null,null,null,null,null,null,null,null,"plum","plum","plum",null,null,"plum","plum","plum","apricot","apricot","teal","teal","teal","teal",null,null,null,null,null,null,null,null,null,null,null,null,null,null,null,null,null,null,null,null,null,"mint","coral","mint","coral","apricot","apricot","plum","mint","teal","mint","coral",null,null,null,null,null,null,null,null,null,null,null,null,null,null,null,null,null,null,null,null,null,null,null,null,null,null,null,null,null,null,null,null,null,null,null,null,null,"plum","plum","apricot","coral","coral","plum","coral","apricot","coral","mint","mint","plum","mint","indigo","indigo","mint",null,null,null,null,null,null,null,null,null,null,null,null,null,null,null,null,null,null,null,"mint","mint","mint","mint","mint","plum","apricot","coral","teal","mint","teal","teal","coral","coral",null,null,null,null,null,null,null,null,null,null,null,null,null,null,null,null,null,null,null,null,null,null,null,null,null,null,null,null,null,null,null,null,null,null,"plum","plum","coral","coral","apricot","apricot","coral","mint","plum","mint","teal","coral","mint","indigo","indigo","mint","apricot","apricot",null,null,null,null,null,null,null,null,null,null,null,null,null,null,null,null,null,"mint","indigo","mint","indigo","mint","mint","mint","coral","plum","coral","mint","mint","teal","teal","coral","coral",null,null,null,null,null,null,null,null,null,null,null,null,null,null,null,null,null,null,null,null,null,null,null,null,null,null,null,null,null,null,null,null,"plum","coral","coral","apricot","teal","apricot","teal","mint","coral","coral","mint","plum","teal","mint","indigo","mint","apricot","apricot","apricot","apricot",null,null,null,null,null,null,null,null,null,null,null,null,null,null,null,"plum","apricot","apricot","plum","mint","indigo","mint","indigo","mint","coral","plum","plum","coral","teal","teal","teal","coral","coral","coral","coral",null,"plum",null,null,null,null,null,null,null,null,null,null,null,null,null,null,null,null,null,null,null,null,null,null,null,null,null,"coral","coral","apricot","mint","apricot","mint","coral","plum","plum","plum","coral","coral","indigo","teal","plum","indigo","apricot","apricot","plum","coral","teal","plum","teal",null,null,null,null,null,null,null,null,null,null,null,null,null,"teal","plum","teal","teal","apricot","plum","plum","teal","teal","mint","indigo","coral","coral","coral","plum","mint","teal","teal","mint","apricot","apricot","coral","plum","plum",null,null,null,null,null,null,null,null,null,null,null,null,null,null,null,null,null,null,null,"coral","coral","coral","coral","coral","apricot","mint","teal","coral","coral","coral","plum","mint","plum","teal","indigo","indigo","mint","plum","apricot","apricot","plum","plum","teal","teal","coral","coral","coral","coral",null,null,null,null,null,null,null,null,null,null,null,"coral","coral","teal","teal","teal","coral","apricot","apricot","plum","plum","plum","indigo","indigo","teal","mint","coral","coral","teal","mint","teal","teal","mint","coral","apricot","apricot","coral","coral",null,null,null,null,null,null,null,null,null,null,null,null,null,null,null,"plum","plum","coral","coral","apricot","teal","teal","teal","plum","coral","mint","coral","teal","mint","plum","plum","plum","apricot","apricot","apricot","apricot","apricot","plum","plum","teal","coral","coral","coral","coral","coral","apricot","apricot",null,null,null,null,null,null,null,null,null,"apricot","apricot","coral","coral","coral","coral","teal","teal","teal","teal","coral","coral","plum","plum","plum","plum","teal","teal","mint","indigo","teal","coral","mint","coral","teal","mint","coral","coral","coral","coral","apricot","plum","plum",null,null,null,null,null,null,null,null,"plum","apricot","apricot","teal","mint","teal","teal","teal","coral","coral","coral","mint","teal","teal","teal","plum","plum","apricot","apricot","apricot","apricot","teal","teal","plum","plum","coral","coral","coral","apricot","apricot","apricot","coral","apricot","coral","coral",null,null,null,null,null,null,null,"coral","coral","apricot","coral","coral","apricot","coral","coral","coral","coral","plum","teal","teal","coral","plum","plum","apricot","plum","apricot","plum","mint","indigo","teal","coral","mint","coral","teal","teal","teal","teal","teal","apricot","apricot","coral","plum",null,null,null,null,"coral","coral","coral","apricot","apricot","mint","mint","teal","teal","teal","coral","mint","mint","mint","teal","teal","teal","plum","plum","apricot","apricot","apricot","teal","teal","teal","plum","coral","coral","coral","cream","cream","coral","coral","coral","coral","apricot","apricot","apricot","apricot",null,null,null,null,null,"apricot","apricot","apricot","apricot","coral","coral","apricot","apricot","apricot","coral","coral","coral","apricot","teal","teal","coral","plum","plum","apricot","apricot","apricot","teal","teal","teal","teal","indigo","mint","mint","teal","teal","plum","mint","teal","mint","coral","apricot","coral","coral","plum","coral","coral","teal","mint","mint","teal","teal","teal","plum","mint","indigo","mint","mint","mint","plum","plum","teal","plum","apricot","apricot","plum","teal","teal","coral","plum","apricot","coral","apricot","coral","coral","coral","apricot","apricot","apricot","apricot","apricot","apricot","cream","cream","cream","cream",null,null,null,"cream","cream","cream","apricot","apricot","apricot","apricot","apricot","coral","apricot","coral","cream","cream","cream","apricot","coral","coral","plum","teal","plum","plum","apricot","apricot","plum","plum","teal","plum","mint","teal","mint","mint","coral","coral","teal","mint","mint","mint","apricot","coral","coral","cream","cream","cream","cream","cream","cream","cream","cream","cream","cream","cream","cream","cream","cream","cream","cream","cream","cream","cream","cream","cream","cream","cream","cream","cream","cream","cream","cream","cream","cream","cream","cream","cream","cream","cream","cream","cream","cream","cream","cream","cream","cream",null,"cream","cream","cream","cream","cream","cream","cream","cream","cream","cream","cream","cream","cream","cream","cream","cream","cream","cream","cream","cream","cream","cream","cream","cream","cream","cream","cream","cream","cream","cream","cream","cream","cream","cream","cream","cream","cream","cream","cream","cream","cream","cream","cream","cream","cream","cream","cream","cream","cream","cream","cream","cream","cream","cream","cream","cream","cream","cream","cream","cream","cream","cream","cream","cream","cream","cream","cream","cream","cream","cream","cream","cream","cream","cream","cream","cream","cream","cream","cream","cream","cream","cream","cream",null,"cream","cream","cream","cream","cream","cream","cream","cream","cream","cream","cream","cream","cream","cream","cream","cream","cream","cream","cream","cream","cream","cream","cream","cream","cream","cream","cream","cream","cream","cream","cream","cream","cream","cream","cream","cream","cream","cream","cream","cream","cream","cream","cream","cream","cream","cream","cream","cream","cream","cream","cream","cream","cream","cream","cream","cream","cream","cream","cream","cream","cream","cream","cream","cream","cream","cream","cream","cream","cream","cream","cream","cream","cream","cream","cream","cream","cream","cream","cream","cream","cream","cream","cream",null,"cream","cream","cream","cream","cream","cream","cream","cream","cream","cream","cream","cream","cream","cream","cream","cream","cream","cream","cream","cream","cream","cream","cream","cream","cream","cream","cream","cream","cream","cream","cream","cream","cream","cream","cream","cream","cream","cream","cream","cream","cream","cream","cream","cream","cream","cream","cream","cream","cream","cream","cream","cream","cream","cream","cream","cream","cream","cream","cream","cream","cream","cream","cream","cream","cream","cream","cream","cream","cream","cream","cream","cream","cream","cream","cream","cream","cream","cream","cream","cream","cream","cream",null,null,"cream","cream","cream","cream","cream","cream","cream","cream","cream","cream","cream","cream","cream","cream","cream","cream","cream","cream","cream","cream","cream","cream","cream","cream","cream","cream","cream","cream","cream","cream","cream","cream","cream","cream","cream","cream","cream","cream","cream","cream","cream","cream","cream","cream","cream","cream","cream","cream","cream","cream","cream","cream","cream","cream","cream","cream","cream","cream","cream","apricot","apricot","apricot","apricot","apricot","apricot","cream","cream","cream","cream","cream","cream","cream","cream","cream","cream","cream","cream","cream","cream","cream","cream","cream",null,"cream","cream","cream","cream","cream","cream","cream","cream","cream","cream","cream","cream","cream","cream","cream","cream","cream","cream","cream","cream","cream","cream","cream","cream","cream","cream","cream","cream","cream","cream","cream","cream","cream","cream","cream","cream","cream","cream","cream","cream","cream","cream","cream","cream","cream","cream","cream","cream","cream","cream","cream","cream","cream","cream","cream","cream","cream","apricot","apricot","apricot","apricot","apricot","apricot",null,null,null,null,null,null,null,"apricot","apricot","cream","cream","cream","cream","cream","cream","cream","cream",null,null,null,null,null,null,"cream","cream","cream","cream","cream","cream","cream","cream","cream","cream","cream","cream","cream","cream","cream","cream","cream","cream","cream","cream","cream","cream","cream","cream","cream","cream","cream","cream","cream","cream","cream","cream","cream","cream","cream","apricot","apricot","apricot","apricot","apricot","cream","cream","cream","cream","cream","cream","cream","cream","cream","cream","cream","cream","apricot","apricot","apricot","apricot","apricot","apricot","apricot","apricot",null,null,null,null,null,null,null,null,null,"apricot","apricot","apricot","apricot","apricot","apricot","apricot",null,null,null,null,null,null,null,null,null,"cream","cream","cream","cream","cream","cream","cream","cream","cream","cream","cream","cream","cream","cream","cream","cream","cream","cream","apricot","apricot","apricot","apricot","apricot","apricot","apricot","apricot","apricot","apricot","apricot","apricot","apricot","apricot","apricot","apricot","apricot","apricot","apricot","apricot","apricot","apricot","apricot","cream","cream","cream","cream","cream","cream","apricot","apricot","apricot","apricot","apricot","apricot","apricot","apricot","apricot","apricot","apricot","apricot",null,null,null,null,null,null,null,null,null,null,null,null,"apricot","apricot","apricot",null,null,null,null,null,null,null,null,null,null,null,null,"apricot","apricot","cream","cream","cream","cream","cream","cream","cream","cream","cream","cream","cream","apricot","apricot","apricot","apricot","apricot","apricot","apricot","apricot","apricot","apricot","apricot","apricot","apricot","apricot","apricot","apricot","apricot","apricot","apricot","apricot","apricot","apricot","apricot","apricot","apricot","apricot","apricot","apricot","apricot","apricot","apricot","apricot","apricot","apricot","apricot","apricot","apricot","apricot","apricot","apricot","apricot","apricot","apricot","apricot","apricot","apricot","apricot","apricot","apricot","apricot","apricot","apricot","apricot","apricot",null,null,null,"apricot",null,null,"apricot","apricot","apricot","apricot","apricot","apricot","apricot","apricot","apricot",null,null,null,"apricot","apricot","apricot","apricot","apricot","apricot","apricot","apricot","apricot","apricot","apricot","apricot","apricot","apricot","apricot","apricot","apricot","apricot","apricot","apricot","apricot","apricot","apricot","apricot","apricot","apricot","apricot","apricot","apricot","apricot","apricot","apricot","apricot","apricot","apricot","apricot","apricot","apricot","apricot","apricot","apricot","apricot","apricot","apricot","apricot","apricot","apricot","apricot","apricot","apricot","apricot","apricot","apricot","apricot","apricot","apricot","apricot","apricot","apricot","apricot","apricot","apricot","apricot","apricot","apricot",null,null,"apricot",null,null,null,"apricot","apricot","apricot","apricot","apricot","apricot","apricot","apricot","apricot",null,null,"apricot",null,null,"apricot",null,null,null,null,null,null,null,"apricot","apricot","apricot","apricot","apricot","apricot","apricot","apricot","apricot","apricot","apricot","apricot","apricot","apricot","apricot","apricot","apricot","apricot","apricot","apricot","apricot","apricot","apricot","apricot","apricot","apricot","apricot","apricot","apricot","apricot","apricot","coral","coral","apricot","apricot","apricot","apricot","apricot","apricot","apricot","apricot","apricot","apricot","apricot","apricot","apricot","apricot","apricot","apricot","apricot","apricot","apricot","apricot","apricot","apricot",null,null,"apricot","apricot","apricot","apricot","apricot","apricot","apricot","apricot","apricot","apricot","apricot","apricot","apricot","apricot",null,"apricot","apricot","apricot",null,null,null,null,null,null,null,null,null,null,"coral","apricot","apricot","apricot","apricot","apricot","apricot","apricot","apricot","apricot","apricot","apricot","apricot","apricot","apricot","apricot","apricot","apricot","apricot","apricot","apricot","apricot","apricot","apricot","apricot","apricot","coral","coral","coral","coral","coral","coral","coral","coral","coral","coral","coral","apricot","apricot","apricot","apricot","apricot","apricot",null,null,null,"apricot","apricot","apricot","apricot","apricot","apricot","apricot",null,null,"apricot","apricot","apricot","apricot","apricot","apricot","apricot","apricot","apricot","apricot","apricot","apricot","apricot","apricot","apricot",null,"apricot","coral","coral","coral",null,null,null,null,null,null,null,null,null,"coral","coral","coral","coral","apricot","apricot","apricot","apricot","apricot","apricot","apricot","apricot","apricot","apricot","apricot","apricot","apricot","apricot","apricot","apricot","apricot","apricot","apricot","apricot","apricot","apricot","coral","coral","coral","coral","coral","coral","coral","coral","coral","coral","coral","coral","coral","coral","apricot","apricot",null,null,null,null,null,null,null,"apricot","apricot","apricot",null,null,null,null,"coral","coral","coral","coral","coral","coral","coral","coral","coral","coral","coral","coral","coral",null,null,"coral","coral","coral","coral","coral","coral","coral","coral","coral","coral","coral","coral",null,null,"coral","coral","coral","coral","coral","coral","coral","coral","apricot","apricot","apricot","apricot","apricot","apricot","apricot","coral","coral","apricot","apricot","apricot","apricot","apricot","apricot","apricot","apricot","coral","coral","coral","coral","coral","coral","coral","coral","coral","coral","coral","coral","coral","coral",null,null,null,null,null,null,null,null,null,null,null,null,null,"coral","coral",null,null,null,"coral","coral",null,null,null,null,null,null,null,"coral","coral",null,"coral","coral","coral","coral","coral","coral","coral","coral","coral","coral","coral","coral","coral","coral",null,null,"coral","coral","coral","coral","coral","coral","coral","coral","coral","coral","coral","coral","coral","coral","coral","coral","coral","coral","coral","coral","coral","coral","coral","coral","coral","coral","coral","coral","coral","coral","coral","coral","coral","coral","coral","coral","coral","coral",null,null,null,null,null,null,null,null,null,null,null,null,"coral","coral","coral","coral","coral",null,null,null,null,null,null,null,null,null,null,null,null,null,"coral","coral","coral","coral","coral","coral","coral","coral","coral","coral","coral","coral","coral","coral","coral",null,null,"coral","coral","coral","coral","coral","coral","coral","coral","coral","coral","coral","coral","coral","coral","coral","coral","coral","coral","coral","coral","coral","coral","coral","coral","coral","coral","coral","coral","coral","coral","coral","coral","coral","coral","coral","coral",null,null,"coral","coral","coral","coral","coral","coral","coral","coral","coral","coral","coral","coral","coral","coral","coral","coral","coral",null,null,null,null,null,null,null,null,null,null,null,"coral","coral","coral","coral","plum","plum","plum","coral","coral","coral","coral","coral","coral","coral","coral","coral","coral",null,null,"coral","coral",null,null,null,null,null,null,null,null,null,null,null,"coral","coral","coral","coral","coral","coral","coral","coral","coral","plum","plum","plum","coral","coral","coral","coral","coral","coral","coral","coral","coral","coral",null,"coral","coral","coral","coral","coral","coral","coral","coral","coral","coral","coral","coral","coral","coral","coral","coral",null,null,null,"coral","coral","coral","coral","coral","coral","coral","coral","coral",null,null,"plum","plum","plum","plum","plum","plum","plum","plum","plum","plum","plum","coral","coral","coral","coral","coral","coral",null,null,null,null,null,null,null,null,null,null,null,null,null,null,"coral","coral","coral","coral","coral","coral","coral","coral","coral","plum","plum","plum","plum","plum","plum","plum","coral","coral","coral","coral","coral","coral",null,"coral","coral","coral","coral","coral","coral","coral","coral","coral","coral","coral","coral","coral","coral","coral",null,null,"coral","coral","coral","coral","coral","coral","coral","coral","plum","plum","plum",null,null,"plum","plum","plum","plum","plum","plum","plum","plum","plum","plum","plum","plum","plum","plum","coral","coral","coral","coral",null,null,null,null,null,null,null,null,null,null,null,null,null,null,"coral","coral","coral","coral","coral","coral","coral","coral","plum","plum","plum","plum","plum",null,null,null,null,null,null,null,"coral",null,"coral","coral","coral","coral","coral","coral","coral","coral","coral","plum","plum","plum","plum",null,null,null,"plum","plum","plum","plum","plum","plum","plum","plum","plum","plum","plum",null,null,null,null,"plum","plum","plum","plum","plum","plum","plum","plum","plum","plum","plum","plum","plum","plum","plum","plum","plum","plum",null,null,null,null,null,null,null,null,null,null,null,null,null,"coral","coral","coral","coral","coral","coral","coral","coral","plum","plum","plum","plum",null,null,null,null,null,null,null,null,null,null,"plum","coral","plum","plum","plum","plum","plum","plum","plum","plum","plum","plum",null,null,"plum","plum","plum","plum","plum","plum","plum","plum","plum","plum","plum","plum",null,null,"plum","plum",null,null,"plum","plum","plum","plum","plum","plum","plum","plum","plum","plum","plum","plum","plum","plum","plum","plum","plum","plum","plum","plum","plum","plum","plum","plum","plum","plum","plum","plum","plum","plum","plum","plum","plum","plum","coral","coral","coral","plum","plum","plum","plum","plum",null,null,null,null,null,null,null,null,null,"plum","plum","plum","plum","plum","plum","plum",null,null,null,null,null,"plum",null,"plum","plum","plum","plum","plum","plum","plum","plum","plum","plum","plum","plum",null,null,"plum","plum","plum","plum",null,"plum","plum","plum","plum","plum","plum","plum","plum","plum","plum","plum","plum","plum","plum","plum","plum","plum","plum","plum","plum","plum","plum","plum","plum","plum","plum","plum","plum","plum","plum","plum","plum","plum","plum","plum","plum","plum","plum","plum","plum","plum","plum","plum","plum","plum","plum","plum","plum","plum","plum","plum","plum","plum","plum","plum","plum","plum",null,null,null,null,null,null,null,null,"plum","plum","plum","plum","plum","plum","plum","plum","plum","plum","plum","plum",null,"plum","plum","plum","teal","teal",null,"teal","teal","teal","plum","plum","plum","plum","plum","plum","plum","plum","plum","plum","plum","plum","plum","plum","plum","plum","plum","plum","plum","plum","plum","plum","plum","plum","plum","plum","plum","plum","plum","plum","plum","plum","plum","plum","plum","teal","teal","plum","plum","plum","plum","plum","plum","plum","plum","plum","plum","plum","plum","plum","plum","plum","plum",null,null,null,null,null,null,null,null,"plum","plum","plum","plum","plum","plum","plum","plum",null,null,null,null,null,null,"teal","teal","teal","teal","teal",null,null,null,null,null,null,null,null,"plum","plum","plum","plum","plum","plum","plum","plum","plum","plum","plum","plum","plum","plum","plum","plum","plum","plum","plum","plum","plum","plum","plum","plum","plum","plum","plum","plum","plum","plum","plum","teal","teal","teal","teal","teal","plum","plum","plum","plum","plum","plum","plum","plum","plum","plum","plum","plum",null,null,"plum","plum","plum","plum","plum","plum","plum","plum","plum","plum","plum","plum","plum","plum",null,null,null,null,null,null,null,"teal","teal","teal","teal","teal",null,null,null,null,null,null,null,null,null,"teal","teal","teal","plum","plum","plum","plum","plum","plum","plum","plum","plum","plum","plum","plum","plum","plum","plum","plum","plum","plum","plum","plum","plum","plum","plum","plum","plum","plum","plum","teal","teal","teal","teal","teal","teal","teal","teal","plum","plum","plum","plum","plum","plum","plum","plum","plum",null,"plum","teal","teal","teal","teal","teal","teal","teal","teal","teal","teal","teal","teal","teal",null,null,null,null,null,null,null,null,"teal","teal","teal","teal","teal",null,null,null,null,null,null,null,null,null,"teal","teal","teal","teal","teal","teal","teal","teal","teal","teal","teal","teal","teal","teal","teal","teal","teal","teal","teal","plum","plum","plum","plum","plum","plum","plum","plum","plum","plum","plum","teal","teal","teal","teal","teal","teal","teal","teal","teal","teal","teal","teal","teal","teal","teal","teal","teal",null,"teal","teal","teal","teal","teal","teal","teal","teal","teal","teal","teal","teal","teal",null,null,null,"teal","teal","teal","teal","teal","teal","teal","teal","teal","teal","teal","teal","teal","teal","teal","teal","teal","teal","teal",null,null,"teal","teal","teal","teal","teal","teal","teal","teal","teal","teal","teal","teal","teal","teal","teal","teal","teal","teal","teal","teal","teal","teal","teal","teal","teal","teal","teal","teal","teal","teal","teal","teal","teal","teal","teal","teal","teal","teal","teal","teal","teal","teal","teal","teal","teal",null,null,"teal","teal","teal","teal","teal","teal","teal","teal","teal","teal","teal","teal",null,null,"teal",null,null,"teal","teal","teal","teal","teal","teal","teal","teal","teal","teal","teal","teal","teal","teal","teal","teal","teal","teal","teal",null,"teal","teal","teal","teal","teal","teal","teal","teal","teal","teal","teal","teal","teal","teal","teal","teal","teal","teal","teal","teal","teal","teal","teal","teal","teal","teal","teal","teal","teal","teal","teal","teal","teal","teal",null,null,null,"teal","teal","teal","teal","teal","teal","teal","teal",null,"teal","teal","mint","mint","mint","mint","mint","mint","mint","mint","teal","teal","teal",null,"teal","teal","teal",null,null,"teal","teal","teal","teal","teal","teal","teal","teal","teal","teal","teal","teal","teal","teal","teal","teal","teal","teal",null,"teal","teal","teal","teal","teal","teal","teal","teal","teal","teal","teal","teal","teal","teal","teal","teal","teal","teal","teal","teal","teal","teal","teal","teal","teal","teal","teal","teal","teal","teal","teal","teal","teal",null,null,null,null,null,null,null,"teal","teal","teal","teal",null,null,"mint","mint","mint","mint","mint","mint","mint","mint","mint","mint","mint","mint","mint",null,"mint","teal","teal","teal",null,"teal","teal","teal","teal","teal","teal","teal","teal","teal","teal","teal","teal","teal","teal","teal","teal","teal","teal",null,"teal","teal","teal","teal","teal","teal","teal","teal","teal","teal","teal","teal","teal","mint","mint","mint","mint","mint","mint","mint","mint","mint","mint","mint","mint","mint","mint","mint","mint","teal","teal",null,null,null,null,null,null,null,null,null,null,null,"mint",null,null,"mint","mint","mint","mint","mint","mint","mint","mint","mint","mint","mint","mint","mint","mint",null,"mint","mint","mint","mint",null,"mint","mint","mint","mint","mint","mint","mint","mint","mint","mint","mint","teal","teal","teal","teal","teal","teal","teal",null,"teal",null,null,null,null,null,null,null,"teal","mint","mint","mint","mint","mint","mint","mint","mint","mint","mint","mint","mint","mint","mint","mint","mint","mint","mint","mint","mint","mint","mint",null,null,null,null,null,null,null,null,null,null,null,null,null,"mint","mint","mint","mint","mint","mint","mint","mint","mint","mint","mint","mint","mint","mint",null,null,"mint","mint","mint","mint",null,null,"mint","mint",null,null,null,null,null,null,null,"mint","mint","mint","mint","mint","teal","teal","teal",null,null,null,null,null,null,null,null,null,null,"mint","mint","mint","mint","mint","mint","mint","mint","mint","mint","mint","mint","mint","mint","mint","mint","mint","mint","mint","mint","mint","mint","mint","mint","mint","mint","mint","mint","mint","mint","mint","mint","mint","mint","mint","mint","mint","mint","mint","mint","mint","mint",null,null,"mint","mint","mint","mint","mint",null,"mint","mint","mint","mint","mint","mint",null,null,null,null,null,null,null,null,null,null,null,"mint","mint","mint","mint","mint","mint","mint","mint",null,null,null,null,null,null,null,null,null,"mint","mint","mint","mint","mint","mint","mint","mint","mint","mint","mint","mint","mint","mint","mint","mint","mint","mint","mint","mint","mint","mint","mint","mint","mint","mint","mint","mint","mint","mint","mint","mint","mint","mint","mint","mint","mint","mint","mint","mint",null,null,null,null,null,null,"mint","mint","mint",null,"mint","mint","mint","mint","mint","mint","mint",null,null,null,null,null,null,null,null,null,null,"mint","mint","mint","mint","mint","mint","mint","mint","mint","mint","mint","mint","mint","mint","mint","mint","mint","mint","mint","mint","mint","mint","mint","mint","mint","mint","mint","mint","mint","mint","mint","mint","mint","mint","mint","mint","mint","mint","mint","mint","mint","mint","mint","mint","mint","mint","mint","mint","mint","mint","mint","mint","mint","mint","mint","mint",null,null,null,null,null,null,null,null,null,null,null,"mint","mint","mint","mint","mint","mint","mint","mint","mint","mint","mint","mint","mint","mint","mint","mint","mint","mint","mint","mint","mint","mint","mint","mint","mint","mint","mint","mint","mint","mint","mint","mint","mint","mint","mint","mint","mint","mint","mint","mint","mint","mint","mint","mint","mint","mint","mint","mint","mint","mint","mint","mint","mint","mint","mint","mint","mint","mint","mint","mint","mint","mint","mint","mint","mint","mint","mint","mint","mint","mint","indigo","indigo","indigo",null,null,null,null,null,null,null,null,null,"indigo","indigo","indigo","indigo","indigo","indigo","indigo","indigo","indigo","mint","mint","indigo","indigo","indigo","indigo","indigo","mint","mint","mint","mint","mint","mint","mint","mint","mint","mint","mint","mint","mint","mint","mint","mint","mint","mint","mint","mint","mint","mint","mint","mint","indigo","indigo","indigo","indigo","indigo","indigo","indigo","indigo","indigo","indigo","indigo","indigo","indigo","indigo","indigo","indigo","mint","mint","mint","mint","mint","mint","mint","mint","mint","mint","mint","mint","mint","indigo","indigo","indigo","indigo","indigo","indigo","indigo","indigo","indigo","indigo","indigo","indigo","indigo","indigo","indigo","indigo","indigo","indigo","indigo","indigo","indigo","indigo","indigo","indigo","indigo","indigo","indigo","indigo","indigo","indigo","indigo","indigo","indigo","indigo","indigo","indigo","indigo","mint","mint","mint","mint","mint","mint","mint","mint","mint","mint","mint","mint","mint","mint","indigo","indigo","indigo","indigo","indigo","indigo","indigo","indigo","indigo","indigo","indigo","indigo","indigo","indigo","indigo","indigo","indigo","indigo","indigo","indigo","indigo","indigo","indigo","indigo","indigo","indigo","indigo","indigo","indigo","indigo","indigo","indigo","indigo","indigo","indigo","indigo","indigo","indigo","indigo","indigo","indigo","indigo","indigo","indigo","indigo","indigo","indigo","indigo","indigo","indigo","indigo","indigo","indigo","indigo","indigo","indigo","indigo","indigo","indigo","indigo","indigo","indigo","indigo","indigo","indigo","indigo","indigo","indigo","indigo","indigo","indigo","indigo","indigo","mint","mint","mint","mint","mint","mint","mint","mint","indigo","indigo","indigo","indigo","indigo","indigo","indigo","indigo","indigo","indigo","indigo","indigo","indigo","indigo","indigo","indigo","indigo","indigo","indigo","indigo","indigo","indigo","indigo","indigo","indigo","indigo","indigo","indigo","indigo","indigo","indigo","indigo","indigo","indigo","indigo","indigo","indigo","indigo","indigo","indigo","indigo","indigo","indigo","indigo","indigo","indigo","indigo","indigo","indigo","indigo","indigo","indigo","indigo","indigo","indigo","indigo","indigo","indigo","indigo","indigo","indigo","indigo","indigo","indigo","indigo","indigo","indigo","indigo","indigo","indigo","indigo","indigo","indigo","indigo","indigo","indigo","indigo","indigo","indigo","indigo","indigo","indigo","indigo","indigo","indigo","indigo","indigo","indigo","indigo","indigo","indigo","indigo","indigo","indigo","indigo","indigo","indigo","indigo","indigo","indigo","indigo","indigo","indigo","indigo","indigo","indigo","indigo","indigo","indigo","indigo","indigo","indigo","indigo","indigo","indigo","indigo","indigo","indigo","indigo","indigo","indigo","indigo","indigo","indigo","indigo","indigo","indigo","indigo","indigo","indigo","indigo","indigo","indigo","indigo","indigo","indigo","indigo","indigo","indigo","indigo","indigo","indigo","indigo","indigo","indigo","indigo","indigo","indigo","indigo","indigo","indigo","indigo","indigo","indigo","indigo","indigo","indigo","indigo","indigo","indigo","indigo","indigo","indigo","indigo","indigo","indigo","indigo","indigo","indigo","indigo","indigo","indigo","indigo","indigo","indigo","indigo","indigo","indigo","indigo","indigo","indigo","indigo","indigo","indigo","indigo","indigo","indigo","indigo","indigo","indigo","indigo","indigo","indigo","indigo","indigo","indigo","indigo","indigo","indigo","indigo","indigo","indigo","indigo","indigo","indigo","indigo","indigo","indigo","indigo","indigo","indigo","indigo","indigo","indigo","indigo","indigo","indigo","indigo","indigo","indigo","indigo","indigo","indigo","indigo","indigo","indigo","indigo","indigo","indigo","indigo","indigo","indigo","indigo","indigo","indigo","indigo","indigo","indigo","indigo","indigo","indigo","indigo","indigo","indigo","indigo","indigo","indigo","indigo","indigo","indigo","indigo","indigo","indigo","indigo","indigo","indigo","indigo","indigo","indigo","indigo","indigo","indigo","indigo","indigo","indigo","indigo","indigo","indigo","indigo","indigo","indigo","indigo","indigo","indigo","indigo"]},"nest":{"chambers":[{"middle":1804,"reach":4},{"middle":2153,"reach":4},{"middle":2473,"reach":4},{"middle":3241,"reach":4},{"middle":3046,"reach":3},{"middle":1788,"reach":4},{"middle":3228,"reach":3},{"middle":4055,"reach":4},{"middle":3906,"reach":4},{"middle":2757,"reach":6},{"middle":3839,"reach":4},{"middle":3703,"reach":5},{"middle":2371,"reach":5},{"middle":2864,"reach":4}],"marked":[],"next_survey":14170},"trails":{"wear":[0,0,0,0,0,0,0,0,0,0,0,0,0,0,0,0,0,0,0,0,0,0,0,0,0,0,0,0,0,0,0,0,0,0,0,0,0,0,0,0,0,0,0,0,0,0,0,0,0,0,0,0,0,0,0,0,0,0,0,0,0,0,0,0,0,0,0,0,0,0,0,0,0,0,0,0,0,0,0,0,0,0,0,0,0,0,0,0,0,0,0,0,0,0,0,0,0,0,0,0,0,0,0,0,0,0,0,0,0,0,0,0,0,0,0,0,0,0,0,0,0,0,0,0,0,0,0,0,0,0,0,0,0,0,0,0,0,0,0,0,0,0,0,0,0,0,0,0,0,0,0,0,0,0,0,0,0,0,0,0,0,0,0,0,0,0,0,0,0,0,0,0,0,0,0,0,0,0,0,0,0,0,0,0,0,0,0,0,0,0,0,0,0,0,0,0,0,0,0,0,0,0,0,0,0,0,0,0,0,0,0,0,0,0,0,0,0,0,0,0,0,0,0,0,0,0,0,0,0,0,0,0,0,0,0,0,0,0,0,0,0,0,0,0,0,0,0,0,0,0,0,0,0,0,0,0,0,0,0,0,0,0,0,0,0,0,0,0,0,0,4,4,1,0,0,54,55,137,230,232,255,261,265,277,0,0,0,0,0,0,0,0,0,0,0,0,0,0,0,0,0,0,0,0,0,338,339,332,319,306,248,18,270,264,258,198,0,0,0,0,0,0,0,0,0,0,0,0,0,0,0,0,0,0,0,0,0,0,0,0,0,0,0,0,0,0,0,0,0,0,0,0,0,2,30,126,149,182,56,150,161,79,0,0,0,0,0,0,282,0,0,0,0,0,0,0,0,0,0,0,0,0,0,0,0,0,0,0,346,0,0,0,0,0,22,263,0,0,0,0,178,177,0,0,0,0,0,0,0,0,0,0,0,0,0,0,0,0,0,0,0,0,0,0,0,0,0,0,0,0,0,0,0,0,0,0,2,24,78,5,8,0,132,0,0,0,0,0,0,0,0,0,0,288,0,0,0,0,0,0,0,0,0,0,0,0,0,0,0,0,0,346,0,0,0,0,0,0,0,0,0,0,0,0,0,0,158,0,0,0,0,0,0,0,0,0,0,0,0,0,0,0,0,0,0,0,0,0,0,0,0,0,0,0,0,0,0,0,0,2,18,57,0,0,0,0,0,0,0,0,0,0,0,0,0,0,0,0,281,0,0,0,0,0,0,0,0,0,0,0,0,0,0,0,346,0,0,0,0,0,0,0,0,0,0,0,0,0,0,0,0,153,56,56,0,11,0,0,0,0,0,0,0,0,0,0,0,0,0,0,0,0,0,0,0,0,0,0,0,0,0,49,70,84,81,1,0,0,0,0,0,0,0,0,0,0,0,0,0,0,0,0,0,288,0,0,0,0,0,0,0,0,0,0,0,0,0,359,0,0,0,0,0,0,0,0,0,0,0,0,0,0,0,0,0,0,95,71,53,29,14,0,0,0,0,0,0,0,0,0,0,0,0,0,0,0,0,0,0,0,3,49,49,49,49,0,0,0,0,0,0,0,0,0,0,0,0,0,0,0,0,0,0,0,0,0,0,0,290,0,0,0,0,0,0,0,0,0,0,0,365,0,0,0,0,0,0,0,0,0,0,0,0,0,0,0,0,0,0,0,0,0,62,72,92,95,80,0,0,0,0,0,0,0,0,0,0,0,0,0,0,0,3,3,24,0,0,0,0,0,0,0,0,0,0,0,0,0,0,0,0,0,0,0,0,0,0,0,0,0,0,0,0,305,0,0,0,0,0,0,0,0,0,380,0,0,0,0,0,0,0,0,0,0,0,0,0,0,0,0,0,0,0,0,0,0,0,0,0,0,0,53,28,1,0,0,0,0,0,0,0,0,0,0,3,3,0,20,0,0,0,0,0,0,0,0,0,0,0,0,0,0,0,0,0,0,0,0,0,0,0,0,0,0,0,0,0,0,305,0,0,0,0,0,0,0,390,0,0,0,0,0,0,0,0,0,0,0,0,0,0,0,0,0,0,0,0,0,0,0,0,0,0,0,0,0,0,0,0,0,0,0,0,0,0,0,0,3,0,0,0,0,0,0,0,0,0,0,0,0,0,0,0,0,0,0,0,0,0,0,0,0,0,0,0,0,0,0,0,0,0,0,0,315,0,0,0,0,0,390,0,0,0,0,0,0,0,0,0,0,0,0,0,0,0,0,0,0,0,0,0,0,0,0,0,0,0,0,0,0,0,0,0,0,0,0,0,0,0,0,0,0,0,0,0,0,0,0,0,0,0,0,0,0,0,0,0,0,0,0,0,0,0,0,0,0,0,0,0,0,0,0,0,0,0,0,0,0,320,0,0,0,397,0,0,0,0,0,0,0,0,0,0,0,0,0,0,0,0,0,0,0,0,0,0,0,0,0,0,0,0,0,0,0,0,0,0,0,0,0,0,0,0,0,0,0,0,0,0,0,0,0,0,0,0,0,0,0,0,0,0,0,0,0,0,0,0,0,0,0,0,0,0,0,0,0,0,0,0,0,0,0,0,320,57,438,0,0,0,0,0,0,0,0,0,0,0,0,0,0,0,0,0,0,0,0,0,0,0,0,0,0,0,0,0,0,0,0,0,0,0,0,0,0,0,0,0,0,0,0,0,0,0,0,0,0,0,0,0,0,0,0,0,0,0,0,0,0,0,0,0,0,0,0,0,0,0,0,0,0,0,0,0,0,0,0,0,0,675,0,0,0,0,0,0,0,0,0,0,0,0,0,0,0,0,0,0,0,0,0,0,0,0,0,0,0,0,0,0,0,0,0,0,0,0,0,0,0,0,0,0,0,0,0,0,0,0,0,0,0,0,0,0,0,0,0,0,0,0,0,0,0,0,0,0,0,0,0,0,0,0,0,0,0,0,0,0,0,0,0,0,0,669,0,0,0,0,0,0,0,0,0,0,0,0,0,0,0,0,0,0,0,0,0,0,0,0,0,0,0,0,0,0,0,0,0,0,0,0,0,0,0,0,0,0,0,0,0,0,0,0,0,0,0,0,0,0,0,0,0,0,0,0,0,0,0,0,0,0,0,0,0,0,0,0,0,0,0,0,0,0,0,0,0,0,0,669,0,0,0,0,0,0,0,0,0,0,0,0,0,0,0,0,0,0,0,0,0,0,0,0,0,0,0,0,0,0,0,0,0,0,0,0,0,0,0,0,0,0,0,0,0,0,0,0,0,0,0,0,0,0,0,0,0,0,0,0,0,0,0,0,0,0,0,0,0,0,0,0,0,0,0,0,0,0,0,0,0,0,0,669,0,0,0,0,0,0,0,0,0,0,0,0,0,0,0,0,0,0,0,0,0,0,0,0,0,0,0,0,0,0,0,0,0,0,0,0,0,0,0,0,0,0,0,0,0,0,0,0,0,0,0,0,0,0,0,0,0,0,0,0,0,0,0,0,0,0,0,0,0,0,0,0,0,0,0,0,0,0,0,0,0,0,670,0,0,0,0,0,0,0,0,0,0,0,0,0,0,0,0,0,0,0,0,0,0,0,0,0,0,0,0,0,0,0,0,0,0,0,0,0,0,0,0,0,0,0,0,0,0,0,0,0,0,0,0,0,0,0,0,0,0,0,0,0,0,0,0,0,0,0,3,0,0,0,0,0,0,0,0,0,0,0,0,0,6,160,0,487,0,0,0,0,0,0,0,0,0,0,0,0,0,0,0,0,0,0,0,0,0,0,0,0,0,0,0,0,0,0,0,0,0,0,0,0,0,0,0,0,0,0,0,0,0,0,0,0,0,0,0,0,0,0,0,0,0,0,0,0,0,0,0,0,0,0,0,0,1,0,0,0,0,0,0,0,0,0,0,0,156,0,0,0,496,0,0,0,0,0,0,0,0,0,0,0,0,0,0,0,0,0,0,0,0,0,0,0,0,0,0,0,0,0,0,0,0,0,0,0,0,0,0,0,0,0,0,0,0,0,0,0,0,0,0,0,0,0,0,0,0,0,0,0,0,0,38,163,194,235,270,314,347,351,374,15,0,0,0,0,0,256,284,391,241,240,240,241,246,744,0,0,0,0,0,0,0,0,0,0,0,0,0,0,0,0,0,0,0,0,0,0,0,0,0,0,0,0,0,0,0,0,0,0,0,0,0,0,0,0,0,0,0,0,0,0,0,0,0,0,0,0,0,0,0,0,0,0,0,0,0,0,0,0,0,0,0,0,0,332,272,0,0,0,273,0,0,0,0,0,0,0,0,0,785,335,0,0,0,0,0,0,0,0,0,0,0,0,0,0,0,0,0,0,0,0,0,0,0,0,0,0,0,0,0,0,0,0,0,0,0,0,0,0,0,0,0,0,0,0,0,0,0,0,0,0,0,0,0,0,0,0,0,0,0,0,0,0,0,0,0,0,0,488,0,273,273,273,0,0,0,0,0,0,0,0,0,0,856,0,335,0,0,0,0,0,0,0,0,0,0,0,0,0,0,0,0,0,0,0,0,0,0,0,0,0,0,0,0,0,0,0,0,0,0,0,0,0,0,0,0,0,0,0,0,0,0,0,0,0,0,0,0,0,0,0,0,0,0,0,0,0,0,0,0,0,488,0,0,0,0,0,0,0,0,0,0,0,0,0,0,857,0,0,0,333,0,0,0,0,0,0,0,0,0,0,0,0,0,0,0,0,0,0,0,0,0,0,0,0,0,0,0,0,0,0,0,0,0,0,0,0,0,0,0,0,0,0,0,0,0,0,0,0,0,0,0,0,0,0,0,0,0,0,0,0,0,0,0,489,0,0,0,0,0,0,0,0,0,0,0,0,0,0,0,860,0,0,0,0,273,272,242,240,226,206,187,151,0,0,0,0,0,0,0,0,0,0,0,0,0,0,0,0,0,0,0,0,0,0,0,0,0,0,0,0,0,0,0,0,0,0,0,0,0,0,0,0,0,0,0,0,0,0,0,0,0,0,0,0,0,0,370,129,237,0,0,0,0,0,0,0,0,0,0,0,0,0,0,859,0,0,0,0,0,0,0,0,0,0,0,0,134,0,0,0,0,0,0,0,0,0,0,0,0,0,0,0,0,0,0,0,0,0,0,0,0,0,0,0,0,0,0,0,0,0,0,0,0,0,0,0,0,0,0,0,0,0,0,0,0,0,0,0,0,370,0,0,131,390,0,0,0,0,0,0,0,0,0,0,0,0,860,0,0,0,0,0,0,0,0,0,0,0,0,0,0,134,0,0,0,0,0,0,0,0,0,0,0,0,0,0,0,0,0,0,0,0,0,0,0,0,0,0,0,0,0,0,0,0,0,0,0,0,0,0,0,0,161,166,183,202,209,222,245,260,290,300,368,0,0,0,0,0,405,7,0,0,0,0,0,0,0,0,0,356,528,0,0,0,0,0,0,0,0,0,0,0,0,0,0,0,134,0,0,0,0,0,0,0,0,0,0,0,0,0,0,0,0,0,0,0,0,0,0,0,0,0,0,0,0,0,0,0,0,0,0,0,0,0,0,151,0,0,0,0,0,0,0,0,0,0,0,0,0,0,0,0,0,375,510,527,531,606,612,630,663,648,683,527,0,0,0,0,0,0,0,0,0,0,0,0,0,0,0,0,0,132,0,0,0,0,0,0,0,0,0,0,0,0,0,0,0,0,0,0,0,0,0,0,0,0,0,0,0,0,0,0,0,0,0,0,0,0,145,0,0,0,0,0,0,0,0,0,0,0,0,0,0,0,0,0,455,267,0,0,0,0,0,0,0,0,0,897,0,0,0,0,0,0,0,0,0,0,0,0,0,0,0,0,0,0,132,1,1,1,0,0,0,0,0,0,0,0,0,0,0,0,0,0,0,0,0,0,0,0,0,0,0,0,0,0,0,0,0,0,0,0,144,0,0,0,0,0,0,0,0,0,0,0,0,0,0,0,0,458,0,0,0,0,0,0,0,0,0,0,0,895,0,0,0,0,0,0,0,0,0,0,0,0,0,0,0,0,0,0,0,114,0,0,0,0,0,0,0,0,0,0,0,0,0,0,0,0,0,0,0,0,0,0,0,0,0,0,0,0,0,0,0,0,0,0,143,0,0,0,0,0,0,0,0,0,0,0,0,0,0,458,458,0,0,0,0,0,0,0,0,0,0,0,0,381,702,0,0,0,0,0,0,0,0,0,0,0,0,0,0,0,0,0,0,0,72,66,61,51,38,34,35,2,0,0,0,0,0,0,0,0,0,0,0,0,0,0,0,0,0,0,0,9,7,0,13,24,45,128,4,0,0,0,0,0,0,0,0,0,0,0,0,0,457,0,0,0,0,0,0,0,0,0,0,0,0,0,381,0,0,707,0,0,0,0,0,0,0,0,0,0,0,0,0,0,0,0,0,0,0,0,0,0,0,0,0,0,0,0,0,0,0,0,0,0,0,0,0,0,0,0,0,0,0,0,0,6,24,45,42,46,48,0,0,0,0,0,0,0,0,0,0,0,0,0,0,457,0,0,0,0,0,0,0,0,0,0,0,0,0,381,0,0,0,0,707,0,0,0,0,0,0,0,0,0,0,0,0,0,0,0,0,0,0,0,0,0,0,0,0,0,0,0,0,0,0,0,0,0,0,0,0,0,0,0,0,0,0,0,0,0,0,0,0,0,0,0,0,0,0,0,0,0,0,0,0,0,0,0,457,0,0,0,0,0,0,0,0,0,0,0,0,0,381,0,0,0,0,0,706,0,0,0,0,0,0,0,0,0,0,0,0,0,0,0,0,0,0,0,0,0,0,0,0,0,0,0,0,0,0,0,0,0,0,0,0,0,0,0,0,0,0,0,0,0,0,0,0,0,0,0,0,0,0,0,0,0,178,310,325,352,401,410,0,0,0,0,0,0,0,0,0,0,0,0,0,362,0,0,0,0,0,0,151,523,2,2,2,2,0,0,0,0,0,0,0,0,0,0,0,0,0,0,0,0,0,0,0,0,0,0,0,0,0,0,0,0,0,0,0,0,0,0,0,0,0,0,0,0,0,0,0,0,0,0,0,0,0,0,0,194,0,0,0,0,0,0,0,0,0,0,0,0,0,0,0,0,0,0,328,0,0,0,0,0,0,0,91,44,483,0,0,0,0,0,0,0,0,0,0,0,0,0,0,0,0,0,0,0,0,0,0,0,0,0,0,0,0,0,0,0,0,0,0,0,0,0,0,0,0,0,0,0,0,0,0,0,0,0,0,0,0,0,190,0,0,0,0,0,0,0,0,0,0,0,0,0,0,0,0,292,306,306,0,0,0,0,0,0,0,0,0,0,0,352,140,145,136,131,0,0,0,0,0,0,0,0,0,0,0,0,0,0,0,0,0,0,0,0,0,0,0,0,0,0,0,0,0,0,0,0,0,0,0,0,0,0,0,0,0,0,0,0,0,0,0,0,185,0,0,0,0,0,0,0,0,0,0,0,0,0,0,129,255,0,0,0,0,0,0,0,0,0,0,0,0,0,0,0,0,0,0,0,120,0,0,0,0,0,0,0,0,0,0,0,0,0,0,0,0,0,0,0,0,0,0,0,0,0,0,0,0,0,0,0,0,0,0,0,0,0,0,0,0,0,0,0,0,0,0,0,183,0,0,0,0,0,0,0,0,0,0,0,0,0,132,0,126,0,0,0,0,0,0,0,0,0,0,0,0,0,0,0,0,0,0,0,0,120,0,0,0,0,0,0,0,0,0,0,0,0,0,0,0,0,0,0,0,0,0,0,0,0,0,0,0,0,0,0,0,0,0,0,0,0,0,0,0,0,0,0,0,0,0,181,0,0,0,0,0,0,0,0,0,0,0,0,0,130,0,0,0,126,0,0,0,0,0,0,0,0,0,0,0,0,0,0,0,0,0,0,0,120,0,0,0,0,0,0,0,0,0,0,0,0,0,0,0,0,0,0,0,0,0,0,0,0,0,0,0,0,0,0,0,0,0,0,0,0,0,0,0,0,0,0,0,0,180,0,0,0,0,0,0,0,0,0,0,0,0,0,0,130,0,0,0,0,126,0,0,0,0,0,0,0,0,0,0,0,0,0,0,0,0,0,0,120,0,0,0,0,0,0,0,0,0,0,0,0,0,0,0,0,0,0,0,0,0,0,0,0,0,0,0,0,0,0,0,0,0,0,0,3,0,0,0,0,0,0,0,180,0,0,0,0,0,0,0,0,0,0,0,0,0,0,0,130,0,0,0,0,126,0,0,0,0,0,0,0,0,0,0,0,0,0,0,0,0,0,0,117,0,0,0,0,0,0,0,0,0,0,0,0,0,0,0,0,0,0,0,0,0,0,0,0,0,0,0,0,0,0,0,0,3,29,35,35,41,59,97,105,102,130,173,0,0,0,0,0,0,0,0,0,0,0,0,0,0,0,0,130,0,0,0,0,0,126,0,0,0,0,0,0,0,0,0,0,0,0,0,0,0,0,0,6,90,9,3,0,0,0,0,0,0,0,0,0,0,0,0,0,0,0,0,0,0,0,0,0,0,0,0,0,0,0,0,0,0,0,0,0,0,0,0,0,0,0,0,0,0,0,0,0,0,0,0,0,0,0,0,0,0,0,130,0,0,0,0,0,0,0,126,0,0,0,0,0,0,0,0,0,0,0,0,0,0,0,0,0,0,42,38,26,0,0,0,0,0,0,0,0,0,0,0,0,0,0,0,0,0,0,0,0,0,0,0,0,0,0,0,0,0,0,0,0,0,0,0,0,0,0,0,0,0,0,0,0,0,0,0,0,0,0,0,0,0,0,129,0,0,0,0,0,0,0,0,81,73,65,49,42,12,2,2,0,0,0,0,0,0,0,0,0,0,0,0,0,0,0,0,0,0,0,0,0,0,0,0,0,0,0,0,0,0,0,0,0,0,0,0,0,0,0,0,0,0,0,0,0,0,0,0,0,0,0,0,0,0,0,0,0,0,0,0,0,9,0,0,0,5,129,0,0,0,0,0,0,0,0,0,0,0,0,0,0,0,0,0,0,0,0,0,0,0,0,0,0,0,0,0,0,0,0,0,0,0,0,0,0,0,0,0,0,0,0,0,0,0,0,0,0,0,0,0,0,0,0,0,0,0,0,0,0,0,0,0,0,0,0,0,0,0,0,0,0,0,0,22,43,48,72,82,88,90,0,0,0,0,0,0,0,0,0,0,0,0,0,0,0,0,0,0,0,0,0,0,0,0,0,0,0,0,0,0,0,0,0,0,0,0,0,0,0,0,0,0,0,0,0,0,0,0,0,0,0,0,0,0,0,0,0,0,0,0,0,0,0,0,0,0,0,0,0,0,0,0,0,0,0,0,0,0,0,0,0,0,0,0,0,0,0,0,0,0,0,0,0,0,0,0,0,0,0,0,0,0,0,0,0,0,0,0,0,0,0,0,0,0,0,0,0,0,0,0,0,0,0,0,0,0,0,0,0,0,0,0,0,0,0,0,0,0,0,0,0,0,0,0,0,0,0,0,0,0,0,0,0,0,0,0,0,0,0,0,0,0,0,0,0,0,0,0,0,0,0,0,0,0,0,0,0,0,0,0,0,0,0,0,0,0,0,0,0,0,0,0,0,0,0,0,0,0,0,0,0,0,0,0,0,0,0,0,0,0,0,0,0,0,0,0,0,0,0,0,0,0,0,0,0,0,0,0,0,0,0,0,0,0,0,0,0,0,0,0,0,0,0,0,0,0,0,0,0,0,0,0,0,0,0,0,0,0,0,0,0,0,0,0,0,0,0,0,0,0,0,0,0,0,0,0,0,0,0,0,0,0,0,0,0,0,0,0,0,0,0,0,0,0,0,0,0,0,0,0,0,0,0,0,0,0,0,0,0,0,0,0,0,0,0,0,0,0,0,0,0,0,0,0,0,0,0,0,0,0,0,0,0,0,0,0,0,0,0,0,0,0,0,0,0,0,0,0,0,0,0,0,0,0,0,0,0,0,0,0,0,0,0,0,0,0,0,0,0,0,0,0,0,0,0,0,0,0,0,0,0,0,0,0,0,0,0,0,0,0,0,0,0,0,0,0,0,0,0,0,0,0,0,0,0,0,0,0,0,0,0,0,0,0,0,0,0,0,0,0,0,0,0,0,0,0,0,0,0,0,0,0,0,0,0,0,0,0,0,0,0,0,0,0,0,0,0,0,0,0,0,0,0,0,0,0,0,0,0,0,0,0,0,0,0,0,0,0,0,0,0,0,0,0,0,0]},"climate":{"lamp":{"column":25,"lowering":0},"water":[6,6,6,7,8,9,10,11,12,13,15,16,17,17,18,18,18,17,17,16,14,13,12,10,9,8,7,6,4,4,3,2,1,0,0,0,0,0,0,0,0,0,0,0,0,0,0,0,0,0,0,0,0,0,0,1,7,16,31,49,65,77,82,77,65,49,31,16,7,1,0,0,0,0,0,0,0,0,0,0,0,0,0,0,16,16,17,18,20,23,26,29,32,36,38,40,43,44,46,47,46,45,43,40,38,35,31,28,24,21,18,15,12,10,8,6,4,2,1,0,0,0,0,0,0,0,0,0,0,0,0,0,0,0,0,0,0,0,2,11,29,60,103,153,199,231,243,232,200,154,104,61,29,11,3,0,0,0,0,0,0,0,0,0,0,0,0,0,31,31,33,36,40,44,49,55,62,68,73,77,81,84,86,86,86,84,81,77,72,67,61,54,47,41,35,31,26,21,17,13,10,6,3,2,1,0,0,0,0,0,0,0,0,0,0,0,0,0,0,0,0,2,11,34,79,150,242,345,437,502,526,503,440,349,248,155,84,39,15,5,1,1,0,0,0,0,0,0,0,0,0,0,52,53,56,61,67,75,82,90,98,106,113,119,125,129,132,133,133,130,126,120,114,106,97,86,78,69,62,56,52,49,44,39,32,24,17,9,4,1,0,0,0,0,0,0,0,0,0,0,0,0,0,0,1,9,31,81,170,300,463,634,784,887,924,890,791,644,475,313,182,93,43,19,9,6,4,3,2,1,1,0,0,0,0,0,80,83,87,93,100,108,119,129,140,150,161,170,178,184,189,190,189,186,179,171,162,151,140,127,115,107,102,103,108,114,117,112,100,80,57,35,17,7,1,0,0,0,0,0,0,0,0,0,0,0,0,0,5,22,65,153,301,505,747,991,1197,1334,1384,1340,1209,1009,770,530,326,179,90,45,25,16,13,10,7,5,4,3,2,1,1,1,113,115,119,127,137,147,160,173,187,201,216,228,238,246,252,254,253,249,241,231,219,204,189,175,165,163,172,196,229,263,283,283,261,218,162,105,58,27,10,2,0,0,0,0,0,0,0,0,0,0,0,1,11,42,112,245,457,739,1056,1361,1610,1773,1833,1784,1631,1391,1094,781,502,292,156,84,50,34,27,22,17,13,10,8,6,4,3,3,147,150,156,165,176,190,205,222,241,258,275,290,303,314,321,324,322,317,308,295,281,264,246,232,230,248,293,367,455,538,590,600,562,480,370,252,149,75,31,10,2,0,0,0,0,0,0,0,0,0,0,4,20,63,162,341,615,963,1340,1689,1968,2148,2215,2165,2001,1737,1399,1031,687,416,235,134,85,61,49,40,32,25,20,16,12,9,8,7,185,188,195,205,218,233,252,273,295,316,335,354,371,384,393,396,395,389,379,364,346,328,310,303,320,377,484,631,793,934,1023,1044,989,864,689,491,308,167,76,28,9,1,0,0,0,0,0,0,0,0,1,7,28,85,207,423,745,1142,1560,1938,2234,2425,2497,2450,2284,2008,1647,1242,853,535,318,192,130,99,81,66,54,43,35,28,22,18,15,14,222,226,233,245,259,277,300,324,348,372,396,419,438,452,461,466,465,459,448,432,413,394,380,387,438,553,736,965,1199,1392,1511,1539,1470,1311,1076,801,528,303,148,61,21,5,1,0,0,0,0,0,0,1,3,11,37,101,237,477,827,1252,1694,2088,2394,2591,2670,2627,2463,2186,1816,1394,980,636,396,255,183,147,122,103,84,68,55,44,36,30,27,24,259,263,270,283,299,319,345,372,399,425,452,476,498,515,526,532,532,526,515,499,479,459,452,480,574,756,1017,1318,1606,1834,1971,2002,1925,1742,1468,1131,779,468,241,105,39,12,3,1,1,1,1,1,2,4,7,17,44,110,250,495,850,1283,1729,2129,2441,2643,2726,2689,2532,2259,1893,1472,1056,708,464,320,244,202,174,149,125,101,81,66,54,46,41,38,293,296,304,318,336,358,385,414,444,472,501,528,552,571,584,592,593,588,577,560,540,523,524,575,712,954,1281,1636,1960,2204,2347,2380,2297,2102,1803,1426,1015,633,338,153,60,21,7,4,3,3,3,4,6,9,13,23,50,112,243,474,813,1229,1665,2060,2373,2579,2669,2639,2489,2227,1875,1472,1077,750,521,385,311,267,233,201,171,142,115,93,77,66,58,55,322,326,335,349,368,392,419,450,481,512,542,570,597,618,634,643,645,641,631,614,594,579,588,658,830,1119,1491,1879,2219,2471,2616,2646,2559,2358,2047,1646,1197,765,420,196,80,31,13,8,6,6,6,8,11,15,21,31,55,110,222,422,723,1101,1508,1887,2194,2401,2495,2474,2337,2092,1767,1401,1051,767,570,452,384,338,299,261,223,187,154,126,105,89,80,75,346,350,358,374,395,418,446,476,508,541,573,603,630,653,671,682,686,683,674,657,639,625,639,720,912,1225,1619,2022,2369,2621,2764,2792,2704,2499,2182,1770,1302,843,470,225,96,40,19,13,11,10,11,14,18,23,31,42,63,107,195,353,600,922,1280,1627,1916,2118,2216,2204,2085,1870,1587,1279,993,767,614,520,460,414,369,325,280,236,197,162,135,116,104,98,361,365,375,393,414,437,465,495,527,559,592,625,653,677,695,707,713,712,704,690,673,660,675,756,947,1260,1654,2056,2401,2651,2791,2817,2726,2520,2201,1787,1318,857,481,234,105,48,28,21,18,18,19,22,27,34,43,56,74,108,172,286,470,721,1014,1309,1565,1753,1851,1853,1760,1590,1368,1135,926,767,661,591,539,491,442,389,336,285,240,199,168,145,131,123,373,378,388,404,424,447,475,506,537,570,602,634,662,688,708,722,729,730,724,712,695,682,693,763,935,1223,1593,1979,2314,2560,2696,2719,2627,2420,2104,1698,1243,805,453,225,107,56,37,31,28,27,29,33,39,47,58,72,90,115,159,235,360,537,755,984,1194,1356,1450,1468,1414,1301,1154,1003,873,778,712,662,615,565,510,451,392,334,283,238,201,176,159,151,383,388,397,412,430,452,478,507,538,570,602,633,662,687,708,723,732,735,732,723,708,693,695,746,882,1124,1448,1799,2114,2350,2482,2502,2410,2205,1897,1510,1089,697,394,203,107,66,50,44,41,41,42,47,53,62,74,90,108,129,160,208,287,403,549,712,869,999,1085,1121,1108,1058,986,912,850,804,767,730,686,633,573,509,443,379,322,275,235,207,189,179,389,393,403,416,433,453,477,503,531,562,592,622,650,676,699,715,726,731,730,723,710,694,688,715,807,985,1243,1538,1817,2031,2153,2171,2079,1883,1595,1245,881,559,321,179,110,80,68,62,58,57,59,63,69,79,92,110,128,146,170,203,253,326,419,528,640,740,818,869,893,894,884,868,852,837,818,787,744,689,625,555,486,419,357,307,266,237,217,207,391,395,403,415,430,447,469,494,519,548,578,606,634,659,681,698,710,719,720,714,703,687,674,679,726,835,1013,1233,1454,1632,1735,1746,1661,1485,1236,946,661,423,258,166,121,101,92,85,81,79,79,82,88,97,111,129,147,164,185,211,247,296,360,434,514,593,666,727,775,810,837,856,867,868,856,829,785,728,663,591,519,451,387,335,294,263,244,233,390,392,399,410,424,439,457,479,504,529,557,584,611,636,658,676,689,697,700,697,687,672,656,646,657,706,803,939,1085,1209,1282,1284,1211,1072,881,671,476,324,227,174,148,135,125,118,111,106,104,105,109,117,129,145,162,179,200,225,255,295,343,399,463,530,599,665,725,778,822,856,879,886,876,849,807,750,684,612,541,473,410,358,317,288,268,258,389,389,393,402,414,429,445,464,486,510,534,558,583,607,630,648,663,672,676,675,667,654,637,620,608,615,649,709,781,844,878,871,816,720,598,471,360,281,234,210,196,185,173,162,152,143,136,133,134,138,147,160,176,194,215,239,268,304,345,394,449,509,574,639,703,761,810,849,876,885,876,851,809,754,689,620,552,485,425,375,335,307,289,279,391,391,392,398,407,419,434,450,469,490,511,534,556,578,598,616,632,643,649,649,644,632,616,596,575,559,554,562,580,595,598,583,546,493,432,373,326,296,280,272,265,255,241,226,209,191,177,167,162,162,167,177,190,207,228,251,280,313,352,396,446,500,561,623,684,741,789,828,854,863,856,832,793,740,680,615,550,489,433,384,346,322,306,298,395,395,396,399,405,413,424,438,454,472,491,510,530,549,568,584,598,609,616,619,616,607,592,573,550,525,504,486,474,463,451,435,415,394,374,361,354,355,359,361,358,347,329,307,281,254,229,209,196,189,189,194,204,219,238,261,288,319,355,395,440,488,543,600,656,709,755,790,814,824,817,796,760,711,657,600,541,485,433,388,355,334,321,314,402,402,403,405,409,413,420,430,442,457,472,489,506,523,539,553,566,576,583,585,583,577,565,548,526,501,475,450,428,409,394,383,378,379,388,402,422,443,461,472,472,460,436,405,367,328,291,259,234,219,211,211,217,230,246,268,293,321,354,390,429,472,518,568,618,666,708,739,761,769,764,745,714,673,625,576,524,474,429,391,364,346,334,329,412,412,412,414,416,419,423,428,435,445,457,471,484,498,512,524,535,544,549,551,549,544,533,518,500,476,452,429,408,390,380,379,389,408,437,474,511,549,579,598,601,587,558,517,467,413,361,315,277,250,234,227,229,237,252,270,292,318,347,378,410,447,488,531,574,615,651,679,697,705,701,686,660,627,588,546,503,461,424,394,373,358,348,343,428,427,427,426,426,427,429,432,435,440,447,456,466,477,488,499,507,514,518,520,518,513,504,489,471,451,430,410,394,384,382,392,417,452,499,554,612,665,707,733,740,724,689,637,573,504,436,373,321,282,255,240,237,242,253,269,288,310,334,359,387,420,454,490,525,559,590,615,631,639,636,625,605,580,550,516,482,449,420,398,382,370,362,358,450,449,447,445,443,441,440,440,441,443,444,448,453,460,468,475,482,487,490,490,488,482,473,459,443,425,408,393,382,379,386,408,447,499,564,637,711,780,833,867,877,860,818,756,678,593,508,429,363,311,273,250,240,241,250,263,278,296,315,337,362,390,418,447,475,504,530,551,565,572,572,566,552,533,512,488,463,439,419,405,392,383,377,374,480,479,476,471,465,460,456,452,450,448,447,445,446,448,452,455,459,462,463,462,459,453,443,430,416,401,386,375,369,373,389,422,473,539,621,710,801,883,948,989,1002,982,935,862,771,672,571,478,398,335,287,256,240,236,240,250,262,277,293,313,334,357,380,402,425,449,472,490,503,511,513,510,502,491,479,464,448,433,422,413,405,398,395,393,513,511,507,502,495,487,477,470,463,458,453,449,446,442,440,440,440,440,439,436,431,424,414,402,389,376,364,355,354,362,387,429,490,569,665,767,871,965,1039,1086,1101,1080,1027,946,845,734,621,516,424,350,295,259,238,229,229,235,245,257,271,288,306,325,343,360,380,400,419,436,448,457,462,463,461,458,454,447,439,432,428,423,420,418,418,419,550,547,542,534,526,516,505,493,482,471,463,455,449,442,435,429,425,422,418,413,407,399,389,377,364,352,341,334,334,348,378,427,496,585,689,802,913,1015,1095,1147,1163,1142,1085,999,891,771,650,535,435,356,296,254,230,219,216,221,227,237,249,263,279,295,310,324,340,357,374,389,402,413,421,427,432,435,436,436,436,437,438,439,440,443,446,447,593,588,579,570,559,547,534,520,505,490,477,465,455,445,435,424,416,409,402,395,388,378,366,354,341,328,318,311,314,331,364,416,490,583,691,807,922,1027,1111,1165,1182,1160,1102,1014,903,778,654,536,433,351,287,244,219,206,202,203,208,216,227,240,253,267,281,295,308,322,337,352,366,379,391,402,412,420,428,435,442,448,453,459,466,471,475,477,635,630,621,608,594,579,564,548,531,513,495,479,464,451,438,424,414,403,393,382,371,359,346,333,320,307,295,290,294,311,343,396,468,560,667,783,897,1001,1085,1137,1155,1133,1077,989,878,756,633,516,414,332,270,228,203,190,184,185,189,196,206,217,229,243,256,270,283,298,312,327,343,357,372,386,400,414,429,442,453,465,476,487,495,502,507,509,675,670,660,647,630,612,595,576,557,537,516,495,477,460,444,429,416,402,387,372,359,345,332,318,304,291,280,272,274,289,317,365,434,521,623,732,840,939,1017,1067,1083,1063,1010,926,821,705,588,478,382,304,246,205,181,170,165,165,169,175,184,195,207,220,234,248,263,278,293,309,326,343,361,380,399,419,437,455,472,488,503,516,527,536,543,546,712,707,697,684,666,645,625,605,583,562,539,514,491,471,453,436,421,404,386,369,353,339,324,310,295,281,267,257,256,267,291,331,390,468,560,658,756,846,917,962,977,958,909,832,735,630,524,424,338,267,216,180,158,148,144,145,149,156,165,176,188,202,216,231,246,263,280,298,317,337,359,383,407,430,453,475,497,517,535,550,564,575,585,590,746,740,731,717,698,676,654,632,609,586,561,535,508,486,465,447,430,412,394,374,358,342,327,312,295,278,262,247,242,246,262,294,343,408,484,569,654,731,793,832,844,827,784,715,632,540,447,361,286,225,181,151,133,126,124,125,130,137,147,159,172,186,201,217,235,255,276,295,316,341,366,393,420,447,475,502,526,549,569,588,605,619,629,634,775,770,760,744,726,704,681,658,633,609,583,555,526,502,482,463,446,429,412,394,377,361,344,327,309,289,269,250,236,232,238,260,296,346,406,475,544,607,658,690,700,685,647,590,519,442,365,294,231,181,146,121,108,104,104,106,113,121,132,145,160,176,192,210,231,254,277,299,323,350,378,408,440,472,502,531,559,584,608,630,648,662,672,677,797,792,781,766,748,726,704,680,655,629,603,574,545,522,501,485,469,455,442,428,415,401,385,365,342,319,292,266,243,229,224,232,254,287,331,381,434,483,522,548,555,542,511,464,407,345,284,228,178,139,112,94,85,84,86,90,98,109,121,136,153,172,191,210,233,257,281,306,333,362,394,429,464,499,532,564,594,623,649,671,689,702,713,719,811,806,797,783,766,746,723,699,674,648,620,591,565,544,527,513,502,493,486,480,475,465,450,430,402,372,338,303,269,241,223,215,222,239,265,299,336,370,398,415,420,409,385,349,304,257,211,168,131,103,83,71,67,68,71,78,88,100,116,134,153,173,193,214,237,262,288,316,346,378,415,453,491,528,565,599,633,662,689,711,730,745,755,761,821,817,808,795,779,759,738,713,688,662,635,609,587,570,558,550,547,547,550,555,557,554,544,524,493,454,410,362,316,273,238,215,205,205,215,231,252,273,290,301,302,294,275,249,216,182,148,117,92,72,59,53,52,55,61,70,82,98,116,135,154,175,196,218,243,269,297,328,361,398,438,479,519,559,598,636,670,701,728,753,773,788,798,803,826,822,813,801,785,767,746,723,698,673,649,629,612,601,595,597,606,620,637,654,668,673,668,649,615,569,511,448,384,324,272,230,202,186,179,180,188,196,203,208,207,199,186,168,145,120,97,76,60,47,42,40,42,48,57,69,84,100,118,137,157,178,200,224,250,278,308,341,378,418,463,505,548,589,631,670,706,739,769,794,814,829,839,844,824,820,812,800,785,767,747,726,705,684,665,650,640,636,641,655,679,710,743,776,804,821,822,804,766,711,640,560,475,394,322,260,213,179,158,145,140,139,140,140,136,130,119,106,90,75,60,47,37,32,30,32,38,47,59,72,87,103,121,140,160,182,205,230,258,288,320,356,396,441,486,531,575,618,661,702,741,776,807,832,852,868,878,883,812,809,802,792,779,764,747,729,711,696,682,673,670,676,694,723,763,812,865,918,963,992,1000,985,942,875,789,690,584,479,384,302,235,185,150,126,111,101,95,91,86,80,72,62,52,42,34,28,24,22,25,30,39,50,62,75,90,106,124,143,164,186,211,237,267,298,333,371,414,462,508,555,601,645,689,731,772,809,841,867,888,904,914,920,798,796,790,782,772,759,746,732,719,707,699,697,703,720,750,796,854,923,998,1071,1132,1175,1192,1178,1131,1054,951,831,704,576,457,355,269,203,153,118,94,77,66,59,52,46,39,33,28,23,19,16,16,19,25,32,42,53,65,78,93,109,127,147,168,192,217,246,276,309,345,386,431,481,529,577,624,669,714,757,799,837,870,897,918,935,946,951,782,780,776,770,762,753,744,734,725,719,716,721,735,763,807,868,946,1036,1131,1223,1302,1358,1383,1371,1319,1231,1113,974,825,675,534,410,307,226,164,120,88,66,51,41,33,27,22,18,14,12,11,12,15,20,27,35,44,56,68,81,96,112,131,151,174,198,225,254,286,320,358,400,446,497,547,596,645,691,735,778,819,858,892,920,942,959,970,976,765,763,760,756,751,746,742,737,732,730,733,743,765,805,861,937,1032,1140,1254,1363,1457,1525,1556,1546,1491,1393,1261,1105,936,766,605,464,345,251,181,129,90,63,44,32,23,17,12,9,8,8,10,13,17,22,29,37,47,58,71,84,99,116,136,157,180,206,233,264,296,332,370,413,460,510,562,613,661,708,752,795,835,872,905,933,955,972,984,989,752,751,750,748,744,742,741,740,740,743,750,764,794,843,909,998,1105,1228,1356,1479,1585,1660,1696,1686,1628,1523,1380,1210,1026,840,665,509,378,273,196,138,95,64,43,29,21,15,11,9,8,9,11,14,18,24,31,40,50,61,74,87,103,121,141,163,187,213,242,273,306,342,382,425,472,522,575,626,675,721,765,807,846,882,914,941,963,980,991,996,738,739,741,742,742,743,744,745,749,755,766,785,820,874,949,1044,1161,1291,1428,1559,1671,1751,1791,1781,1719,1610,1459,1279,1086,890,707,541,403,291,208,146,100,67,45,32,24,17,13,11,10,10,13,16,20,26,33,42,53,64,77,92,108,126,147,170,195,222,251,283,316,353,392,436,482,530,582,635,683,729,772,813,852,887,918,944,966,982,992,998,726,728,732,737,741,744,747,752,758,767,781,803,842,898,977,1074,1192,1325,1464,1598,1710,1792,1831,1820,1756,1645,1492,1309,1111,913,726,558,416,302,216,153,105,71,49,36,27,20,15,13,11,12,14,18,22,28,36,45,55,67,81,96,114,133,154,178,203,231,261,292,327,363,403,445,491,538,587,638,687,730,771,811,850,884,915,941,961,977,987,992,720,723,728,736,741,747,752,759,768,779,796,820,859,915,991,1087,1201,1329,1464,1592,1701,1778,1814,1802,1737,1626,1475,1295,1101,905,721,556,417,306,220,157,109,75,52,40,30,23,18,15,13,14,16,20,25,31,39,48,59,71,86,102,120,141,163,187,213,241,271,303,337,374,412,454,498,544,591,639,687,729,769,807,843,875,904,929,948,963,973,978,720,724,730,737,744,751,759,768,779,793,811,835,873,926,996,1084,1189,1308,1430,1547,1647,1716,1747,1732,1667,1559,1413,1242,1056,870,695,539,408,301,219,159,112,79,57,44,34,26,20,17,15,16,18,22,27,34,42,51,63,76,92,109,128,149,173,197,224,252,282,314,348,384,422,463,505,550,595,640,685,727,765,801,835,865,892,915,933,948,957,962,726,729,734,741,749,757,767,779,791,806,825,849,882,930,992,1069,1160,1263,1370,1471,1557,1615,1638,1619,1557,1453,1317,1156,985,814,652,509,388,291,214,157,113,81,60,47,37,29,23,19,17,17,20,24,29,36,45,55,67,82,98,117,137,160,184,210,236,265,295,326,359,395,432,472,512,555,598,641,683,723,760,795,826,855,879,900,917,930,938,942,731,734,739,746,755,765,778,791,805,821,838,861,889,929,980,1044,1120,1205,1293,1376,1444,1488,1502,1480,1419,1324,1198,1054,899,745,600,472,364,276,206,154,112,82,62,49,39,31,25,21,19,19,22,26,32,39,48,59,73,88,106,125,148,172,198,224,251,280,310,340,371,405,442,480,519,559,601,642,682,720,755,787,817,842,864,883,897,909,916,920,736,739,744,752,762,775,789,806,822,837,852,871,895,927,968,1018,1078,1144,1212,1276,1327,1358,1363,1336,1277,1188,1075,946,809,673,546,434,338,261,197,149,110,81,62,50,40,32,26,22,20,21,24,28,34,42,52,63,78,95,114,135,159,186,214,242,269,297,326,353,384,417,452,488,525,564,603,643,681,717,751,781,807,830,848,863,875,885,891,894,741,743,749,757,769,783,801,819,836,851,865,880,900,924,956,994,1039,1090,1142,1188,1225,1244,1240,1210,1154,1070,968,853,731,611,500,401,316,247,191,145,108,80,61,50,41,33,27,23,22,23,25,30,37,45,55,68,83,100,121,145,172,200,229,257,284,312,339,365,396,431,464,497,532,568,606,644,681,715,747,776,800,820,835,847,857,866,872,875,744,747,752,761,774,789,809,827,844,859,872,885,902,922,948,978,1014,1055,1096,1134,1160,1172,1164,1132,1075,996,901,794,682,572,471,382,304,239,186,142,106,79,60,50,41,34,28,25,24,24,27,32,38,47,57,71,86,105,126,152,181,209,238,266,293,320,347,373,405,439,472,504,536,571,608,645,680,714,745,773,796,816,830,839,847,855,861,865]},"rng":[6987048347605496537,4802710568212628832,1824093875038525799,17984055808234743770],"brood":[{"id":72,"bed":2375,"stage":"cocoon","haste":1,"growth":2152,"meals":6,"is_provisioned":false,"is_held":false,"quiet_until":14051},{"id":73,"bed":2376,"stage":"cocoon","haste":1,"growth":2011,"meals":6,"is_provisioned":false,"is_held":false,"quiet_until":14087},{"id":74,"bed":2376,"stage":"cocoon","haste":1,"growth":1868,"meals":6,"is_provisioned":false,"is_held":false,"quiet_until":14088},{"id":75,"bed":1790,"stage":"cocoon","haste":1,"growth":860,"meals":6,"is_provisioned":false,"is_held":false,"quiet_until":14164},{"id":76,"bed":1808,"stage":"cocoon","haste":1,"growth":454,"meals":6,"is_provisioned":false,"is_held":true,"quiet_until":14008},{"id":77,"bed":2476,"stage":"larva","haste":1,"growth":4645,"meals":6,"is_provisioned":false,"is_held":true,"quiet_until":14052},{"id":78,"bed":2149,"stage":"larva","haste":1,"growth":4511,"meals":6,"is_provisioned":false,"is_held":true,"quiet_until":14024},{"id":79,"bed":2157,"stage":"larva","haste":1,"growth":2402,"meals":3,"is_provisioned":false,"is_held":false,"quiet_until":13766},{"id":80,"bed":3043,"stage":"larva","haste":1,"growth":874,"meals":2,"is_provisioned":false,"is_held":true,"quiet_until":14104},{"id":81,"bed":2477,"stage":"larva","haste":1,"growth":2265,"meals":4,"is_provisioned":false,"is_held":true,"quiet_until":14063},{"id":82,"bed":2476,"stage":"larva","haste":1,"growth":1861,"meals":3,"is_provisioned":false,"is_held":true,"quiet_until":14047},{"id":83,"bed":3707,"stage":"egg","haste":1,"growth":2323,"meals":0,"is_provisioned":false,"is_held":false,"quiet_until":14089},{"id":84,"bed":3708,"stage":"egg","haste":1,"growth":1966,"meals":0,"is_provisioned":false,"is_held":true,"quiet_until":14057},{"id":85,"bed":3903,"stage":"egg","haste":1,"growth":1528,"meals":0,"is_provisioned":false,"is_held":false,"quiet_until":13811},{"id":86,"bed":3708,"stage":"egg","haste":1,"growth":1378,"meals":0,"is_provisioned":false,"is_held":false,"quiet_until":14058},{"id":87,"bed":3707,"stage":"egg","haste":1,"growth":855,"meals":0,"is_provisioned":false,"is_held":false,"quiet_until":14047},{"id":88,"bed":3702,"stage":"egg","haste":1,"growth":827,"meals":0,"is_provisioned":false,"is_held":false,"quiet_until":14120},{"id":89,"bed":3701,"stage":"egg","haste":1,"growth":382,"meals":0,"is_provisioned":false,"is_held":false,"quiet_until":14081}],"larder":{"seeds":[{"column":78,"crumbs":5},{"column":79,"crumbs":4},{"column":80,"crumbs":6},{"column":81,"crumbs":5},{"column":82,"crumbs":5},{"column":83,"crumbs":6},{"column":78,"crumbs":6},{"column":79,"crumbs":6},{"column":80,"crumbs":6},{"column":81,"crumbs":6},{"column":82,"crumbs":6},{"column":77,"crumbs":6},{"column":83,"crumbs":6},{"column":83,"crumbs":6},{"column":82,"crumbs":6},{"column":81,"crumbs":6},{"column":80,"crumbs":6},{"column":79,"crumbs":6},{"column":78,"crumbs":6},{"column":83,"crumbs":6},{"column":82,"crumbs":6}],"piles":[{"place":1785,"crumbs":18},{"place":1786,"crumbs":47},{"place":1787,"crumbs":7},{"place":1801,"crumbs":5},{"place":1802,"crumbs":48},{"place":1803,"crumbs":46},{"place":1804,"crumbs":48},{"place":1805,"crumbs":48},{"place":1806,"crumbs":48},{"place":1807,"crumbs":46},{"place":3237,"crumbs":40},{"place":3238,"crumbs":48},{"place":3239,"crumbs":48},{"place":3240,"crumbs":47},{"place":3241,"crumbs":37}]},"queen":{"scent":3699,"meals":2,"eggs_laid":89,"next_egg_due":14139},"promises":[{"mouth":2477,"until":14128},{"mouth":3699,"until":14147}]},"ants":[{"id":0,"born":160,"body":{"place":3699,"route":[],"load":"nothing","pause":20},"mind":{"memories":[{"encounter":{"need":"fretful_brood","place":3701},"urgency":173},{"encounter":{"need":"hungry_mouth","place":3699},"urgency":234},{"encounter":{"need":"famine","place":3704},"urgency":72},{"encounter":{"need":"crowding","place":2477},"urgency":11}],"habit":"digging"},"diary":{"stints":[{"since":167,"until":635,"need":"open_face"}],"tally":[["dug_a_grain",18]]}},{"id":23,"born":5544,"body":{"place":311,"route":[],"load":"nothing","pause":4},"mind":{"memories":[{"encounter":{"need":"fretful_brood","place":1808},"urgency":20},{"encounter":{"need":"crowding","place":1553},"urgency":18},{"encounter":{"need":"hungry_mouth","place":2477},"urgency":89}],"habit":"digging"},"diary":{"stints":[{"since":5630,"until":7723,"need":"fretful_brood"},{"since":7828,"until":7828,"need":"crowding"},{"since":7900,"until":7900,"need":"hungry_mouth"},{"since":8066,"until":8066,"need":"open_face"},{"since":8264,"until":9975,"need":"fretful_brood"},{"since":10582,"until":10845,"need":"crowding"},{"since":11284,"until":13498,"need":"loose_seed"}],"tally":[["licked_brood",21],["served_a_meal",16],["moved_brood",15],["dug_a_grain",5],["gathered_a_crumb",11]]}},{"id":26,"born":5903,"body":{"place":1052,"route":[969,886,803,720,637,554,471,388,305,306,307,308,309,310,311,312,313,314,315,400,401,486,571,572,573,658,575,660,745,746,831,832,833],"load":"nothing","pause":0},"mind":{"memories":[{"encounter":{"need":"hungry_mouth","place":2477},"urgency":24},{"encounter":{"need":"loose_seed","place":833},"urgency":48},{"encounter":{"need":"crowding","place":1553},"urgency":31}],"errand":{"need":"loose_seed","place":833},"habit":"foraging"},"diary":{"stints":[{"since":5955,"until":7738,"need":"fretful_brood"},{"since":7829,"until":7829,"need":"crowding"},{"since":7917,"until":8308,"need":"fretful_brood"},{"since":8660,"until":9258,"need":"open_face"},{"since":9467,"until":9793,"need":"fretful_brood"},{"since":10602,"until":11123,"need":"open_face"},{"since":11284,"until":14085,"need":"loose_seed"}],"tally":[["licked_brood",26],["moved_brood",14],["served_a_meal",7],["dug_a_grain",11],["gathered_a_crumb",15]]}},{"id":27,"born":5993,"body":{"place":2311,"route":[2228,2144,2060,1977,1893,1808,1723,1638,1553,1470,1386,1302,1218,1133,1048,963,878,793,708,623,538,453,368,283,282,281,280,279,278,277,276,275,358,357,272,271,270,353,436,519,602,601,684],"load":"nothing","pause":38},"mind":{"memories":[{"encounter":{"need":"crowding","place":1808},"urgency":29},{"encounter":{"need":"open_face","place":2697},"urgency":3}],"habit":"foraging"},"diary":{"stints":[{"since":5998,"until":7529,"need":"fretful_brood"},{"since":7794,"until":7794,"need":"crowding"},{"since":7845,"until":8763,"need":"fretful_brood"},{"since":9074,"until":9212,"need":"open_face"},{"since":9428,"until":9429,"need":"fretful_brood"},{"since":10039,"until":10234,"need":"open_face"},{"since":11404,"until":13474,"need":"famine"}],"tally":[["licked_brood",21],["moved_brood",13],["served_a_meal",6],["dug_a_grain",5],["gathered_a_crumb",7]]}},{"id":25,"born":6032,"body":{"place":660,"route":[575,658,573,572,571,486,401,400,315,314,313,312,311,310,309,308,307,306,305,388,471,554,637,720,803,886,969,1052,1135,1218,1302,1386,1470,1553,1638,1723,1808,1893,1977,2060,2144,2228,2311,2395,2478,2562,2646,2731,2816,2901,2985,3070,3155,3240,3241],"load":"crumb","pause":0},"mind":{"memories":[{"encounter":{"need":"fretful_brood","place":1808},"urgency":2},{"encounter":{"need":"crowding","place":1553},"urgency":14},{"encounter":{"need":"hungry_mouth","place":3070},"urgency":2},{"encounter":{"need":"loose_seed","place":833},"urgency":53}],"errand":{"need":"loose_seed","place":833},"habit":"foraging"},"diary":{"stints":[{"since":6123,"until":6797,"need":"hungry_mouth"},{"since":6912,"until":6912,"need":"crowding"},{"since":7230,"until":7651,"need":"fretful_brood"},{"since":7718,"until":7718,"need":"crowding"},{"since":8030,"until":8347,"need":"fretful_brood"},{"since":8621,"until":10249,"need":"crowding"},{"since":10449,"until":10450,"need":"fretful_brood"},{"since":10579,"until":11390,"need":"crowding"},{"since":11484,"until":13805,"need":"loose_seed"}],"tally":[["served_a_meal",4],["moved_brood",13],["licked_brood",15],["dug_a_grain",15],["gathered_a_crumb",11]]}},{"id":32,"born":6402,"body":{"place":3391,"route":[3308,3309,3226,3227,3228,3145,3062,2979,2896,2813,2730,2646,2562,2478,2395,2311,2228,2144,2060,1977,1893,1808,1723,1638,1553,1470,1386,1302,1218,1135,1052,969,886,803,720,637,554,471,388,305,306,307,308,309,310,311,312,313,314,315,400,401,486,571,572],"load":"nothing","pause":33},"mind":{"memories":[{"encounter":{"need":"crowding","place":1553},"urgency":16},{"encounter":{"need":"hungry_mouth","place":2477},"urgency":19},{"encounter":{"need":"fretful_brood","place":1808},"urgency":3}],"habit":"foraging"},"diary":{"stints":[{"since":6646,"until":7651,"need":"fretful_brood"},{"since":7748,"until":7748,"need":"crowding"},{"since":7999,"until":9723,"need":"hungry_mouth"},{"since":9986,"until":11012,"need":"open_face"},{"since":11479,"until":11710,"need":"fretful_brood"},{"since":12149,"until":13796,"need":"famine"}],"tally":[["moved_brood",19],["served_a_meal",15],["licked_brood",43],["dug_a_grain",7],["gathered_a_crumb",5]]}},{"id":28,"born":6414,"body":{"place":658,"route":[],"load":"nothing","pause":18},"mind":{"memories":[{"encounter":{"need":"crowding","place":1723},"urgency":20},{"encounter":{"need":"hungry_mouth","place":2477},"urgency":55},{"encounter":{"need":"fretful_brood","place":1808},"urgency":76}],"habit":"foraging"},"diary":{"stints":[{"since":6415,"until":6777,"need":"fretful_brood"},{"since":6918,"until":6918,"need":"crowding"},{"since":7012,"until":9404,"need":"fretful_brood"},{"since":10978,"until":11479,"need":"fretful_brood"},{"since":12108,"until":13511,"need":"loose_seed"}],"tally":[["licked_brood",21],["moved_brood",19],["served_a_meal",11],["dug_a_grain",1],["gathered_a_crumb",10]]}},{"id":30,"born":6421,"body":{"place":1553,"route":[1470,1386,1302,1218,1133,1048,963,878,793,708,623,538,453,368,283,282,281,280,279,278,277,276,275,358,357,272,271,270,353,436,519,602,601,684,683,682,681,680,763,762,845,844,927,926,925,1008],"load":"nothing","pause":20},"mind":{"memories":[{"encounter":{"need":"crowding","place":1634},"urgency":55},{"encounter":{"need":"hungry_mouth","place":2476},"urgency":9},{"encounter":{"need":"fretful_brood","place":1808},"urgency":8}],"habit":"foraging"},"diary":{"stints":[{"since":6595,"until":6673,"need":"fretful_brood"},{"since":6900,"until":6900,"need":"crowding"},{"since":6974,"until":7648,"need":"hungry_mouth"},{"since":7751,"until":7751,"need":"crowding"},{"since":7952,"until":8892,"need":"fretful_brood"},{"since":9039,"until":10384,"need":"open_face"},{"since":10807,"until":10808,"need":"fretful_brood"},{"since":10989,"until":11527,"need":"open_face"},{"since":12120,"until":13780,"need":"loose_seed"}],"tally":[["moved_brood",15],["served_a_meal",12],["licked_brood",16],["dug_a_grain",13],["gathered_a_crumb",8]]}},{"id":33,"born":6535,"body":{"place":368,"route":[283,282,281,280,279,278,277,276,275,358,357,272,271,270,353,436,519,602,601,684,683,682,681,680,763,762,845,844,927,926,925],"load":"nothing","pause":0},"mind":{"memories":[{"encounter":{"need":"fretful_brood","place":2149},"urgency":64},{"encounter":{"need":"crowding","place":1553},"urgency":48},{"encounter":{"need":"hungry_mouth","place":2157},"urgency":30},{"encounter":{"need":"famine","place":2157},"urgency":5}],"errand":{"need":"famine","place":2157},"habit":"foraging"},"diary":{"stints":[{"since":6582,"until":7160,"need":"fretful_brood"},{"since":7403,"until":7497,"need":"crowding"},{"since":7565,"until":7712,"need":"hungry_mouth"},{"since":7802,"until":7802,"need":"crowding"},{"since":7998,"until":8919,"need":"fretful_brood"},{"since":9448,"until":11142,"need":"open_face"},{"since":11971,"until":13846,"need":"famine"}],"tally":[["moved_brood",13],["served_a_meal",5],["licked_brood",22],["dug_a_grain",15],["gathered_a_crumb",11]]}},{"id":31,"born":6608,"body":{"place":637,"route":[554,471,388,305,306,307,308,309,310,311,312,313,314,315,400,401,486,571,572,573,658,575,660,745,746,831,832,833,834,835,920],"load":"nothing","pause":0},"mind":{"memories":[{"encounter":{"need":"crowding","place":1553},"urgency":78},{"encounter":{"need":"open_face","place":2696},"urgency":21},{"encounter":{"need":"hungry_mouth","place":3043},"urgency":28},{"encounter":{"need":"famine","place":3043},"urgency":9},{"encounter":{"need":"fretful_brood","place":2476},"urgency":21}],"errand":{"need":"famine","place":3043},"habit":"foraging"},"diary":{"stints":[{"since":6719,"until":7702,"need":"fretful_brood"},{"since":7795,"until":7795,"need":"crowding"},{"since":8015,"until":9106,"need":"fretful_brood"},{"since":9302,"until":11506,"need":"crowding"},{"since":12053,"until":13499,"need":"loose_seed"}],"tally":[["moved_brood",16],["licked_brood",24],["served_a_meal",7],["dug_a_grain",14],["gathered_a_crumb",5]]}},{"id":34,"born":6640,"body":{"place":926,"route":[],"load":"nothing","pause":25},"mind":{"memories":[{"encounter":{"need":"fretful_brood","place":2375},"urgency":18},{"encounter":{"need":"crowding","place":1553},"urgency":27}],"habit":"digging"},"diary":{"stints":[{"since":6749,"until":6789,"need":"fretful_brood"},{"since":6916,"until":6916,"need":"crowding"},{"since":6995,"until":7667,"need":"hungry_mouth"},{"since":7753,"until":7753,"need":"crowding"},{"since":7886,"until":9031,"need":"hungry_mouth"},{"since":9825,"until":10245,"need":"crowding"},{"since":10716,"until":10716,"need":"hungry_mouth"},{"since":11335,"until":11484,"need":"crowding"},{"since":11889,"until":11916,"need":"fretful_brood"},{"since":12199,"until":12199,"need":"famine"},{"since":13494,"until":13494,"need":"loose_seed"}],"tally":[["moved_brood",13],["licked_brood",26],["dug_a_grain",7],["served_a_meal",9],["gathered_a_crumb",2]]}},{"id":36,"born":8704,"body":{"place":746,"route":[831,832,833,834,835,920],"load":"nothing","pause":17},"mind":{"memories":[{"encounter":{"need":"open_face","place":2777},"urgency":24},{"encounter":{"need":"crowding","place":1553},"urgency":24},{"encounter":{"need":"fretful_brood","place":2375},"urgency":6}],"habit":"digging"},"diary":{"stints":[{"since":8745,"until":11098,"need":"fretful_brood"},{"since":11490,"until":11490,"need":"open_face"},{"since":12177,"until":12472,"need":"fretful_brood"},{"since":13420,"until":14039,"need":"crowding"}],"tally":[["moved_brood",13],["licked_brood",34],["served_a_meal",7],["dug_a_grain",6]]}},{"id":35,"born":8772,"body":{"place":315,"route":[400,401,486,571,572,573,658,575,660,745,746,831],"load":"nothing","pause":7},"mind":{"memories":[{"encounter":{"need":"hungry_mouth","place":2476},"urgency":13},{"encounter":{"need":"open_face","place":2861},"urgency":28}],"habit":"digging"},"diary":{"stints":[{"since":8786,"until":11052,"need":"fretful_brood"},{"since":11313,"until":11464,"need":"crowding"},{"since":11836,"until":11927,"need":"fretful_brood"},{"since":12305,"until":12305,"need":"crowding"},{"since":12597,"until":13140,"need":"fretful_brood"},{"since":13911,"until":14067,"need":"open_face"}],"tally":[["licked_brood",25],["served_a_meal",11],["moved_brood",15],["dug_a_grain",5]]}},{"id":37,"born":8807,"body":{"place":1135,"route":[1134,1133,1048,963,878,793,708,623,538,453,368,283,282,281,280,279,278,277,276,275,358,357,272,271,270,353,436,519,602],"load":"nothing","pause":24},"mind":{"memories":[{"encounter":{"need":"fretful_brood","place":3707},"urgency":7},{"encounter":{"need":"crowding","place":1553},"urgency":30}],"habit":"foraging"},"diary":{"stints":[{"since":8956,"until":11974,"need":"hungry_mouth"},{"since":13165,"until":13346,"need":"hungry_mouth"}],"tally":[["served_a_meal",13],["moved_brood",7],["licked_brood",12]]}},{"id":39,"born":8994,"body":{"place":2965,"route":[2882,2799,2716,2717,2634,2551,2468,2383,2298,2297,2212,2211,2294,2377,2376,2375,2374,2373,2372,2287],"load":"nothing","pause":32},"mind":{"memories":[{"encounter":{"need":"fretful_brood","place":2476},"urgency":19},{"encounter":{"need":"hungry_mouth","place":2477},"urgency":51},{"encounter":{"need":"famine","place":2149},"urgency":21}],"habit":"digging"},"diary":{"stints":[{"since":8998,"until":11022,"need":"fretful_brood"},{"since":11530,"until":11530,"need":"open_face"},{"since":12430,"until":12430,"need":"hungry_mouth"}],"tally":[["licked_brood",22],["served_a_meal",11],["moved_brood",10],["dug_a_grain",1]]}},{"id":38,"born":9046,"body":{"place":2472,"route":[2471,2470,2469,2468,2383,2298,2297,2212,2211,2294,2377,2376,2375,2374,2373,2372,2371,2370,2369,2368,2367,2450,2533,2617,2701,2784,2867,2866,2865,2864,2863,2778],"load":"nothing","pause":11},"mind":{"memories":[{"encounter":{"need":"fretful_brood","place":2376},"urgency":3},{"encounter":{"need":"loose_seed","place":833},"urgency":16},{"encounter":{"need":"hungry_mouth","place":2477},"urgency":10}],"habit":"digging"},"diary":{"stints":[{"since":9169,"until":11313,"need":"hungry_mouth"},{"since":11476,"until":11476,"need":"open_face"},{"since":11973,"until":12009,"need":"fretful_brood"},{"since":12296,"until":12296,"need":"crowding"},{"since":13257,"until":13257,"need":"hungry_mouth"},{"since":13372,"until":14011,"need":"crowding"}],"tally":[["served_a_meal",14],["moved_brood",12],["licked_brood",17],["dug_a_grain",7]]}},{"id":40,"born":9138,"body":{"place":2155,"route":[2156,2241,2326,2411,2496,2581,2582,2583,2584,2585,2586,2587],"load":"nothing","pause":16},"mind":{"memories":[{"encounter":{"need":"fretful_brood","place":2157},"urgency":36},{"encounter":{"need":"hungry_mouth","place":2157},"urgency":3},{"encounter":{"need":"famine","place":2157},"urgency":3}],"habit":"digging"},"diary":{"stints":[{"since":9143,"until":12013,"need":"fretful_brood"},{"since":13920,"until":14063,"need":"open_face"}],"tally":[["licked_brood",21],["served_a_meal",7],["moved_brood",16],["dug_a_grain",2]]}},{"id":41,"born":9288,"body":{"place":3614,"route":[],"load":"nothing","pause":8},"mind":{"memories":[{"encounter":{"need":"hungry_mouth","place":3699},"urgency":69},{"encounter":{"need":"fretful_brood","place":3701},"urgency":82},{"encounter":{"need":"famine","place":3043},"urgency":5}],"habit":"digging"},"diary":{"stints":[{"since":9358,"until":11386,"need":"fretful_brood"},{"since":11515,"until":11515,"need":"open_face"},{"since":11705,"until":11705,"need":"hungry_mouth"},{"since":13272,"until":13929,"need":"hungry_mouth"}],"tally":[["moved_brood",19],["licked_brood",27],["dug_a_grain",1],["served_a_meal",3]]}},{"id":42,"born":9465,"body":{"place":3826,"route":[],"load":"nothing","pause":16},"mind":{"memories":[{"encounter":{"need":"hungry_mouth","place":2476},"urgency":30},{"encounter":{"need":"fretful_brood","place":3903},"urgency":41}],"habit":"digging"},"diary":{"stints":[{"since":9708,"until":11819,"need":"fretful_brood"},{"since":13436,"until":13436,"need":"fretful_brood"}],"tally":[["licked_brood",18],["moved_brood",10],["served_a_meal",8]]}},{"id":43,"born":9500,"body":{"place":2383,"route":[2468,2551,2634,2717,2716,2799,2882,2965,2880],"load":"nothing","pause":35},"mind":{"memories":[{"encounter":{"need":"fretful_brood","place":2376},"urgency":27},{"encounter":{"need":"hungry_mouth","place":2474},"urgency":3}],"habit":"digging"},"diary":{"stints":[{"since":9590,"until":10407,"need":"hungry_mouth"},{"since":10513,"until":10513,"need":"crowding"},{"since":10735,"until":11489,"need":"fretful_brood"},{"since":12329,"until":12329,"need":"crowding"}],"tally":[["served_a_meal",4],["moved_brood",13],["licked_brood",16],["dug_a_grain",2]]}},{"id":44,"born":9615,"body":{"place":2784,"route":[2701,2617,2533,2450,2367,2368,2369,2370,2371,2372,2373,2374,2375,2376,2377,2294,2211,2212,2297,2298,2383,2468,2469,2470,2471,2388],"load":"nothing","pause":23},"mind":{"memories":[{"encounter":{"need":"loose_seed","place":315},"urgency":17}],"habit":"digging"},"diary":{"stints":[{"since":9709,"until":12133,"need":"fretful_brood"},{"since":12317,"until":12317,"need":"crowding"},{"since":13230,"until":13248,"need":"hungry_mouth"},{"since":13372,"until":13987,"need":"crowding"}],"tally":[["moved_brood",9],["licked_brood",17],["served_a_meal",6],["dug_a_grain",5]]}},{"id":46,"born":9779,"body":{"place":2387,"route":[2472,2473,2474,2475,2476,2477,2394,2311,2228,2144,2060,1977,1894,1979,2064,2149,2150,2151,2152,2153,2154,2155,2156,2241,2326,2411,2496,2581,2666,2751,2752,2753,2754,2755,2756,2757,2758,2759,2760],"load":"nothing","pause":29},"mind":{"memories":[{"encounter":{"need":"famine","place":3707},"urgency":8},{"encounter":{"need":"fretful_brood","place":1800},"urgency":6}],"habit":"digging"},"diary":{"stints":[{"since":9823,"until":12146,"need":"fretful_brood"},{"since":12347,"until":12347,"need":"crowding"},{"since":12845,"until":13868,"need":"fretful_brood"}],"tally":[["licked_brood",17],["moved_brood",14],["served_a_meal",4],["dug_a_grain",1]]}},{"id":45,"born":9821,"body":{"place":308,"route":[309,310,311,312,313,314,315,400,401,486,571,572,573,658,575,660,745,746,831,832,833,834,835,920,1005],"load":{"grain":"plum"},"pause":0},"mind":{"memories":[{"encounter":{"need":"open_face","place":2860},"urgency":28},{"encounter":{"need":"crowding","place":1636},"urgency":34},{"encounter":{"need":"fretful_brood","place":2376},"urgency":5}],"errand":{"need":"open_face","place":2695},"habit":"digging"},"diary":{"stints":[{"since":9919,"until":12160,"need":"fretful_brood"},{"since":12385,"until":12385,"need":"crowding"},{"since":13600,"until":13908,"need":"open_face"}],"tally":[["licked_brood",22],["served_a_meal",11],["moved_brood",10],["dug_a_grain",4]]}},{"id":47,"born":9942,"body":{"place":3377,"route":[3460,3543,3626,3709,3708,3623],"load":"nothing","pause":11},"mind":{"memories":[{"encounter":{"need":"hungry_mouth","place":2477},"urgency":9},{"encounter":{"need":"crowding","place":2473},"urgency":5},{"encounter":{"need":"fretful_brood","place":2476},"urgency":13}],"habit":"nursing"},"diary":{"stints":[{"since":9950,"until":10415,"need":"fretful_brood"},{"since":10510,"until":10510,"need":"crowding"},{"since":10724,"until":12375,"need":"hungry_mouth"}],"tally":[["licked_brood",22],["served_a_meal",6],["dug_a_grain",1],["moved_brood",8]]}},{"id":48,"born":10021,"body":{"place":1790,"route":[1789,1788,1787,1786,1785,1784],"load":{"young":82},"pause":0},"mind":{"memories":[{"encounter":{"need":"fretful_brood","place":2476},"urgency":38},{"encounter":{"need":"hungry_mouth","place":3043},"urgency":9},{"encounter":{"need":"crowding","place":1791},"urgency":11}],"errand":{"need":"fretful_brood","place":2476},"habit":"nursing"},"diary":{"stints":[{"since":10049,"until":12853,"need":"fretful_brood"},{"since":13973,"until":13973,"need":"hungry_mouth"}],"tally":[["moved_brood",11],["licked_brood",21],["served_a_meal",6]]}},{"id":49,"born":10163,"body":{"place":1789,"route":[1790,1791,1792,1793,1878,1962,2045,2128,2213,2298,2383,2468,2469,2470,2471,2472,2473,2474,2475,2476,2477,2562,2646,2731,2816,2901,2985,3070,3155,3240,3241],"load":"crumb","pause":0},"mind":{"memories":[{"encounter":{"need":"famine","place":3043},"urgency":36},{"encounter":{"need":"hungry_mouth","place":3043},"urgency":58},{"encounter":{"need":"crowding","place":1788},"urgency":8},{"encounter":{"need":"fretful_brood","place":1790},"urgency":3}],"errand":{"need":"hungry_mouth","place":3703},"habit":"nursing"},"diary":{"stints":[{"since":10259,"until":14060,"need":"fretful_brood"}],"tally":[["moved_brood",12],["licked_brood",29],["served_a_meal",8]]}},{"id":50,"born":10276,"body":{"place":2311,"route":[2394,2477,2476,2475,2474,2473,2472,2471,2470,2469,2552,2551,2634,2717,2716,2799,2882,2965,3048,3047,3046,3045,3044],"load":"nothing","pause":22},"mind":{"memories":[{"encounter":{"need":"fretful_brood","place":2376},"urgency":12},{"encounter":{"need":"hungry_mouth","place":2476},"urgency":3},{"encounter":{"need":"crowding","place":1808},"urgency":3}],"habit":"digging"},"diary":{"stints":[{"since":10331,"until":13116,"need":"fretful_brood"},{"since":13898,"until":14074,"need":"open_face"}],"tally":[["moved_brood",15],["licked_brood",14],["served_a_meal",3],["dug_a_grain",2]]}},{"id":51,"born":10489,"body":{"place":2755,"route":[2756,2673],"load":"nothing","pause":30},"mind":{"memories":[{"encounter":{"need":"fretful_brood","place":2157},"urgency":65},{"encounter":{"need":"hungry_mouth","place":2157},"urgency":29},{"encounter":{"need":"crowding","place":2477},"urgency":2},{"encounter":{"need":"famine","place":2157},"urgency":21}],"habit":"digging"},"diary":{"stints":[{"since":10509,"until":12932,"need":"fretful_brood"},{"since":13806,"until":13959,"need":"open_face"}],"tally":[["licked_brood",18],["served_a_meal",6],["moved_brood",11],["dug_a_grain",2]]}},{"id":52,"born":10531,"body":{"place":3533,"route":[],"load":"nothing","pause":15},"mind":{"memories":[{"encounter":{"need":"fretful_brood","place":3701},"urgency":79},{"encounter":{"need":"hungry_mouth","place":2477},"urgency":57},{"encounter":{"need":"famine","place":2157},"urgency":25}],"habit":"digging"},"diary":{"stints":[{"since":10641,"until":13395,"need":"fretful_brood"}],"tally":[["licked_brood",24],["moved_brood",12],["served_a_meal",5]]}},{"id":53,"born":10651,"body":{"place":3159,"route":[],"load":"nothing","pause":6},"mind":{"memories":[{"encounter":{"need":"fretful_brood","place":2476},"urgency":20},{"encounter":{"need":"loose_seed","place":833},"urgency":11}],"habit":"digging"},"diary":{"stints":[{"since":10765,"until":11369,"need":"fretful_brood"},{"since":11540,"until":11540,"need":"open_face"},{"since":11840,"until":12240,"need":"fretful_brood"},{"since":12293,"until":12293,"need":"crowding"},{"since":12506,"until":13067,"need":"fretful_brood"},{"since":13842,"until":14051,"need":"open_face"}],"tally":[["licked_brood",18],["moved_brood",15],["served_a_meal",7],["dug_a_grain",4]]}},{"id":54,"born":10897,"body":{"place":2782,"route":[],"load":"nothing","pause":5},"mind":{"memories":[{"encounter":{"need":"famine","place":3704},"urgency":10},{"encounter":{"need":"fretful_brood","place":1808},"urgency":8},{"encounter":{"need":"hungry_mouth","place":2477},"urgency":61}],"habit":"digging"},"diary":{"stints":[{"since":11175,"until":13133,"need":"fretful_brood"}],"tally":[["moved_brood",10],["licked_brood",26],["served_a_meal",2]]}},{"id":56,"born":11015,"body":{"place":2562,"route":[2478,2395,2311,2228,2144,2060,1977,1894,1979,2064,2149,2150],"load":"nothing","pause":21},"mind":{"memories":[{"encounter":{"need":"famine","place":2149},"urgency":56},{"encounter":{"need":"hungry_mouth","place":2149},"urgency":2},{"encounter":{"need":"fretful_brood","place":2149},"urgency":18}],"habit":"nursing"},"diary":{"stints":[{"since":11083,"until":13964,"need":"fretful_brood"}],"tally":[["moved_brood",10],["licked_brood",18],["served_a_meal",4]]}},{"id":55,"born":11503,"body":{"place":1620,"route":[],"load":"nothing","pause":3},"mind":{"memories":[{"encounter":{"need":"hungry_mouth","place":3043},"urgency":43},{"encounter":{"need":"fretful_brood","place":1790},"urgency":20}],"habit":"digging"},"diary":{"stints":[{"since":11572,"until":13264,"need":"hungry_mouth"},{"since":13377,"until":13377,"need":"crowding"},{"since":13613,"until":13890,"need":"hungry_mouth"}],"tally":[["served_a_meal",10],["moved_brood",12],["licked_brood",17],["dug_a_grain",1]]}},{"id":57,"born":11606,"body":{"place":2985,"route":[3070,3071,3072,3073],"load":"nothing","pause":6},"mind":{"memories":[{"encounter":{"need":"fretful_brood","place":2376},"urgency":18}],"habit":"digging"},"diary":{"stints":[{"since":11687,"until":13919,"need":"fretful_brood"}],"tally":[["licked_brood",26],["moved_brood",10],["served_a_meal",2]]}},{"id":58,"born":11654,"body":{"place":3048,"route":[2965,2882,2799,2716,2717,2634,2551,2552,2469,2470,2471,2472,2473,2474,2475,2476,2477,2562,2646,2731,2816,2901,2985,3070,3155,3240,3241],"load":"crumb","pause":0},"mind":{"memories":[{"encounter":{"need":"crowding","place":1801},"urgency":21},{"encounter":{"need":"hungry_mouth","place":3043},"urgency":9}],"errand":{"need":"hungry_mouth","place":3043},"habit":"nursing"},"diary":{"stints":[{"since":11683,"until":14044,"need":"fretful_brood"}],"tally":[["moved_brood",12],["licked_brood",15],["served_a_meal",7]]}},{"id":60,"born":11927,"body":{"place":3626,"route":[3543,3460,3377,3293,3209,3126,3043,3044,3045,3046,3047,3048,2965,2882,2799,2716,2717,2634,2551,2468,2383,2298,2213,2128,2045,1962,1878,1793,1792,1791,1790,1789,1788,1787,1786,1785],"load":"nothing","pause":0},"mind":{"memories":[{"encounter":{"need":"crowding","place":2477},"urgency":6},{"encounter":{"need":"famine","place":3043},"urgency":27},{"encounter":{"need":"hungry_mouth","place":3699},"urgency":84},{"encounter":{"need":"fretful_brood","place":3708},"urgency":82}],"errand":{"need":"hungry_mouth","place":3699},"habit":"nursing"},"diary":{"stints":[{"since":12009,"until":14106,"need":"fretful_brood"}],"tally":[["licked_brood",8],["moved_brood",8],["served_a_meal",5]]}},{"id":59,"born":12035,"body":{"place":1979,"route":[1894,1893,1808,1807,1806,1805,1804,1803,1802,1801,1800,1883,1966,1965,1964,1879,1878,1793,1792,1791,1790,1789,1788,1787,1786,1785,1784],"load":{"young":78},"pause":0},"mind":{"memories":[{"encounter":{"need":"famine","place":3043},"urgency":7},{"encounter":{"need":"crowding","place":1808},"urgency":14},{"encounter":{"need":"fretful_brood","place":2149},"urgency":15}],"errand":{"need":"fretful_brood","place":2149},"habit":"nursing"},"diary":{"stints":[{"since":12505,"until":14028,"need":"fretful_brood"}],"tally":[["moved_brood",9],["licked_brood",18],["served_a_meal",3]]}},{"id":62,"born":12040,"body":{"place":3209,"route":[3293,3377,3460,3543,3626,3709,3708,3707,3706,3705,3704,3703,3702,3701],"load":"crumb","pause":0},"mind":{"memories":[{"encounter":{"need":"crowding","place":1808},"urgency":22},{"encounter":{"need":"hungry_mouth","place":3043},"urgency":32},{"encounter":{"need":"fretful_brood","place":3043},"urgency":15}],"errand":{"need":"hungry_mouth","place":3703},"habit":"nursing"},"diary":{"stints":[{"since":12180,"until":14021,"need":"hungry_mouth"}],"tally":[["served_a_meal",5],["moved_brood",7],["licked_brood",15]]}},{"id":61,"born":12143,"body":{"place":1803,"route":[1804,1805,1806,1807,1808,1893,1977,2060,2144,2228,2311,2395,2478,2562,2646,2731,2816,2901,2985,3070,3155,3240,3241],"load":"crumb","pause":0},"mind":{"memories":[{"encounter":{"need":"famine","place":2149},"urgency":16},{"encounter":{"need":"crowding","place":1801},"urgency":67},{"encounter":{"need":"hungry_mouth","place":2477},"urgency":2},{"encounter":{"need":"fretful_brood","place":2476},"urgency":18}],"errand":{"need":"hungry_mouth","place":2477},"habit":"nursing"},"diary":{"stints":[{"since":12144,"until":13113,"need":"fretful_brood"},{"since":13381,"until":13381,"need":"crowding"},{"since":13559,"until":13982,"need":"fretful_brood"}],"tally":[["licked_brood",8],["moved_brood",4],["served_a_meal",3],["dug_a_grain",1]]}},{"id":63,"born":12279,"body":{"place":1786,"route":[1785,1784],"load":{"young":77},"pause":0},"mind":{"memories":[{"encounter":{"need":"crowding","place":1787},"urgency":67},{"encounter":{"need":"fretful_brood","place":2476},"urgency":24}],"errand":{"need":"fretful_brood","place":2476},"habit":"nursing"},"diary":{"stints":[{"since":12345,"until":13987,"need":"fretful_brood"}],"tally":[["moved_brood",7],["served_a_meal",3],["licked_brood",8]]}},{"id":65,"born":12986,"body":{"place":1788,"route":[],"load":"nothing","pause":27},"mind":{"memories":[{"encounter":{"need":"crowding","place":1789},"urgency":6}],"habit":"nursing"},"diary":{"stints":[{"since":13091,"until":14029,"need":"fretful_brood"}],"tally":[["licked_brood",14],["moved_brood",5],["served_a_meal",1]]}},{"id":64,"born":13017,"body":{"place":2477,"route":[],"load":"nothing","pause":10},"mind":{"memories":[{"encounter":{"need":"crowding","place":2477},"urgency":31}],"habit":"nursing"},"diary":{"stints":[{"since":13278,"until":13992,"need":"fretful_brood"}],"tally":[["licked_brood",5],["served_a_meal",1]]}},{"id":66,"born":13281,"body":{"place":2634,"route":[2551,2552,2469,2470,2471,2472,2473],"load":{"young":84},"pause":0},"mind":{"memories":[{"encounter":{"need":"famine","place":3043},"urgency":51},{"encounter":{"need":"crowding","place":1800},"urgency":34},{"encounter":{"need":"fretful_brood","place":3043},"urgency":19}],"errand":{"need":"fretful_brood","place":3708},"habit":"nursing"},"diary":{"stints":[{"since":13395,"until":13987,"need":"fretful_brood"}],"tally":[["moved_brood",12],["licked_brood",7]]}},{"id":68,"born":13399,"body":{"place":1791,"route":[1790],"load":{"young":76},"pause":0},"mind":{"memories":[{"encounter":{"need":"crowding","place":1791},"urgency":59},{"encounter":{"need":"hungry_mouth","place":2477},"urgency":29},{"encounter":{"need":"fretful_brood","place":1808},"urgency":52}],"errand":{"need":"fretful_brood","place":1808},"habit":"nursing"},"diary":{"stints":[{"since":13448,"until":14088,"need":"fretful_brood"}],"tally":[["moved_brood",5],["licked_brood",4],["served_a_meal",3]]}},{"id":67,"born":13418,"body":{"place":2551,"route":[2468,2383,2298,2213,2128,2045,1962,1878,1793,1792,1791,1790,1789,1788,1787,1786,1785,1784],"load":{"young":80},"pause":0},"mind":{"memories":[{"encounter":{"need":"famine","place":3043},"urgency":13},{"encounter":{"need":"crowding","place":3240},"urgency":28},{"encounter":{"need":"fretful_brood","place":3043},"urgency":12}],"errand":{"need":"fretful_brood","place":3043},"habit":"nursing"},"diary":{"stints":[{"since":13439,"until":14084,"need":"fretful_brood"}],"tally":[["licked_brood",2],["moved_brood",2],["served_a_meal",1]]}},{"id":70,"born":13596,"body":{"place":3708,"route":[3709,3626,3543,3460,3377,3293,3209,3126,3043,3044,3045,3046,3047,3048,2965,2882,2799,2716,2717,2634,2551,2552,2469,2470,2471,2472,2473,2474,2475,2476,2477,2562,2646,2731,2816,2901,2985,3070,3155,3240,3241],"load":"crumb","pause":0},"mind":{"memories":[{"encounter":{"need":"hungry_mouth","place":2477},"urgency":57},{"encounter":{"need":"famine","place":3704},"urgency":5},{"encounter":{"need":"fretful_brood","place":3708},"urgency":42}],"errand":{"need":"hungry_mouth","place":3704},"habit":"nursing"},"diary":{"stints":[{"since":13840,"until":13907,"need":"fretful_brood"}],"tally":[["moved_brood",2],["licked_brood",1]]}},{"id":69,"born":13655,"body":{"place":1789,"route":[1788,1787,1786,1785,1784],"load":{"young":81},"pause":0},"mind":{"memories":[{"encounter":{"need":"crowding","place":1790},"urgency":56},{"encounter":{"need":"fretful_brood","place":2476},"urgency":24}],"errand":{"need":"fretful_brood","place":2477},"habit":"nursing"},"diary":{"stints":[{"since":13827,"until":14055,"need":"fretful_brood"}],"tally":[["moved_brood",2],["licked_brood",3]]}},{"id":71,"born":14089,"body":{"place":1790,"route":[],"load":"nothing","pause":29},"mind":{"memories":[{"encounter":{"need":"crowding","place":1790},"urgency":6}],"habit":"nursing"},"diary":{"stints":[{"since":14103,"until":14104,"need":"fretful_brood"}],"tally":[["moved_brood",1],["licked_brood",1]]}}],"poured":[["cream",525],["apricot",482],["coral",488],["plum",495],["teal",446],["mint",486],["indigo",438]],"painted":32,"past_lives":[{"ant":{"id":5,"born":798,"body":{"place":362,"route":[445,444,443,526,525],"load":"nothing","pause":0},"mind":{"memories":[{"encounter":{"need":"loose_seed","place":525},"urgency":129},{"encounter":{"need":"crowding","place":1553},"urgency":51}],"errand":{"need":"loose_seed","place":525},"habit":"foraging"},"diary":{"stints":[{"since":832,"until":833,"need":"fretful_brood"},{"since":902,"until":970,"need":"open_face"},{"since":1023,"until":1036,"need":"fretful_brood"},{"since":1074,"until":1205,"need":"open_face"},{"since":1251,"until":1406,"need":"hungry_mouth"},{"since":1449,"until":1604,"need":"open_face"},{"since":1654,"until":2507,"need":"hungry_mouth"},{"since":2539,"until":2539,"need":"open_face"},{"since":2569,"until":2602,"need":"hungry_mouth"},{"since":2648,"until":2693,"need":"crowding"},{"since":2772,"until":3221,"need":"hungry_mouth"},{"since":3281,"until":5354,"need":"crowding"},{"since":5407,"until":10211,"need":"loose_seed"}],"tally":[["moved_brood",9],["licked_brood",38],["dug_a_grain",34],["served_a_meal",35],["gathered_a_crumb",48]]}},"died":10238}]}
